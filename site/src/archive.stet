// The casefiles that the browser keeps between visits.
import json { Json }
import storage
import ./rules/casefile { Casefile }
import ./rules/cases { Case }

// `files` is keyed by a case's name, and `latest` is the case that was last worked on.
data Archive { files: Map<Text, Casefile> = Map(), latest: Case = cases.first_case }
Archive is Json

live saved = storage.slot("million-dollar-pencil", Archive {}, from_text: read_archive)

fn read_archive(text: Str) -> Archive? {
  if json.try_decode<Archive>(text) is some(whole) { whole } else { salvage(text) }
}

// Reads each part by itself, so that one damaged case doesn't lose the others.
fn salvage(text: Str) -> Archive? {
  doc = json.parse(text) catch _ { return none }
  var archive = Archive {}
  if json.try_decode<Case>(doc.at("latest").json()) is some(case) { archive.latest = case }
  for entry in (doc.at("files").entries() catch _ { return none }) {
    archive.files[entry.name] = salvage_file(entry.value) else continue
  }

  archive
}

// A damaged replay loses its work, but doesn't become a first try.
fn salvage_file(written: json.Node) -> Casefile? {
  if json.try_decode<Casefile>(written.json()) is some(whole) { return whole }
  if json.try_decode<Bool>(written.at("is_replay").json()) == true {
    Casefile(is_replay: true)
  } else {
    none
  }
}

pub fn latest_case() -> Case { @saved.value.latest }

pub fn file_of(case: Case) -> Casefile { @saved.value.files.get(case.name()) else Casefile() }

// The change is made to the newest saved file, so it doesn't undo what another tab has done.
pub fn change<R: Owned>(case: Case, make_change: pure fn(edit Casefile) -> R) -> R {
  @saved.change(archive => {
    archive.latest = case
    make_change(edit archive.files.get_or_insert(case.name(), Casefile()))
  })
}

// Returns false if that's refused.
pub fn wipe(case: Case, seen: Casefile) -> Bool {
  change(case, it => casefile.start_over(edit it, seen))
}
