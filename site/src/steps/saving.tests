// Steps for reading the browser's save, and for putting one there.
import json
import test_tabs { BrowserTab, open_blank_tab }
import ../rules/casefile { Casefile }

// Players' saves are under this key, so it's spelled out here and not taken from archive.stet.
const save_key = "million-dollar-pencil"

pub fn save_of(tab: BrowserTab) -> Text? { tab.stored(:local, save_key) }

// The page hears of this as it would of another tab's save, unless `is_heard` is false.
pub fn put_save(tab: BrowserTab, save: Str?, is_heard: Bool = true) {
  tab.store(:local, save_key, save, is_heard: is_heard)
}

// Leaves a tab behind, with another browser's save that it hasn't heard of.
pub fn fall_behind(tab: BrowserTab, ahead: BrowserTab) {
  put_save(tab, save_of(ahead), is_heard: false)
}

pub fn open_with_save(save: Str, address: Str = "/") -> BrowserTab {
  tab = open_blank_tab()
  put_save(tab, save)
  tab.visit(address)
  tab
}

// Writes a save from each case's name and the text of its file, which needn't be sound.
pub fn write_save(files: [(Text, Text)], latest: Str? = none) -> Text {
  entries = files.map(((name, file)) => "\"{name}\":{file}").join(",")
  before = if latest is some(case) { "\"latest\":{case}," } else { "" }
  "\{{before}\"files\":\{{entries}}}"
}

// Writes a save that has just the first case.
pub fn save_with(file: Casefile) -> Text { write_save([("2B-1", json.encode(file))]) }
