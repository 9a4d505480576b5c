test "a case is found by its name" (case: Case) { expect named(case.name()) == case }

expect named("hb-7") == Case { grade: :medium, number: 7 }
expect named(each("", "HB", "HB-0", "HB-21", "9H-1")) is none
expect all_cases().size == 60
expect Case { grade: :soft, number: 20 }.next() == Case { grade: :medium, number: 1 }
expect Case { grade: :hard, number: 20 }.next() is none
