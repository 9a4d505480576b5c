// The casefiles that the browser keeps between visits.
import json { Json }
import storage
import ./rules/casefile { Casefile }
import ./rules/cases { Case }

// `files` is keyed by a case's name, and `latest` is the case that was last worked on.
data Archive { files: Map<Text, Casefile> = Map(), latest: Case = cases.first_case }
Archive is Json

live saved = storage.slot("million-dollar-pencil", Archive {}, from_text: read_archive)

fn read_archive(text: Str) -> Archive? { json.try_decode<Archive>(text) }

pub fn latest_case() -> Case { @saved.value.latest }

pub fn file_of(case: Case) -> Casefile { @saved.value.files.get(case.name()) else Casefile() }

// The change is made to the newest saved file, so it doesn't undo what another tab has done.
pub fn change(case: Case, make_change: pure fn(edit Casefile)) {
  @saved.change(archive => {
    make_change(edit archive.files.get_or_insert(case.name(), Casefile()))
    archive.latest = case
  })
}
