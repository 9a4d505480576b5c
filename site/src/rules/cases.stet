// The shelf of cases. They're graded as pencils are, from soft to hard.
import json { Json }

pub const cases_per_grade = 20

pub table Grade | lead: Str | title: Str | brief: Str {
  soft          | "2B"      | "Soft"     | "One loop is driving the price."
  medium        | "HB"      | "Medium"   | "One loop is driving the price, but not every loop is guilty."
  hard          | "4H"      | "Hard"     | "Two loops are driving the price. One fix has to stop both."
}

pub Grade is Json

pub type CaseNumber = Int where 1 <= it <= cases_per_grade

pub data Case { grade: Grade, number: CaseNumber }
pub Case is Json

pub const first_case = Case { grade: :soft, number: 1 }

pub fn Case.name(self) -> Text { "{@grade.lead}-{@number}" }

pub fn Grade.cases(self) -> List<Case> {
  List.filled_by(cases_per_grade, i => Case { grade: self, number: i + 1 })
}

pub fn all_cases() -> List<Case> { Grade.all.flat_map(grade => grade.cases()) }

pub fn named(name: Str) -> Case? {
  all_cases().first_where(case => case.name().equals_no_case_ascii(name))
}

// Gives the next case on the shelf, or none after the last.
pub fn Case.next(self) -> Case? {
  shelf = all_cases()
  shelf.get((try shelf.find(self)) + 1)
}
