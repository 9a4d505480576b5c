// How a case that has been started over is marked.
import test_tabs { BrowserTab, css, open_blank_tab, open_tab, role, wait }
import ./playing { pin, try_fix }

with test_tabs

const key = "million-dollar-pencil"

fn solve(tab: BrowserTab) { try_fix(tab, "Acme", "Doodle") }

fn give_up(tab: BrowserTab) {
  tab.click("Fix a formula")
  tab.click("Give up and see the answer")
  tab.click("Show me")
}

fn start_over(tab: BrowserTab) {
  tab.click("Start this case over")
  tab.click("Wipe it")
}

fn is_marked(tab: BrowserTab) -> Bool { tab.has_text(css(".goals"), "replay") }

fn copied_lines(tab: BrowserTab) -> List<Text> {
  tab.click("Copy result")
  (tab.copied() else panic("it has copied")).lines().map(line => "{line}")
}

// Gives what the tiles of 2B-1 and 2B-2 show, and what a screen reader calls them.
fn first_tiles(tab: BrowserTab) -> List<(Text, Text)> {
  tab.click("Case 2B-1")
  tiles = ["2B-1", "2B-2"].map(name => css(".cases a[href='?case={name}']"))
  found = tiles.map(tile => (tab.texts(tile).join(""), tab.name_of(tile)))
  tab.click("Close")
  found
}

test "the question warns of a replay, and cancelling it marks nothing" {
  tab = open_tab("/")
  solve(tab)
  tab.click("Start this case over")
  expect tab.has_text(css("dialog"), "Your next try will be marked as a replay.")
  tab.click("Cancel")
  expect tab.is_visible("Back to earth!") and not is_marked(tab)
  expect copied_lines(tab)[0] == "The Million Dollar Pencil, case 2B-1 ★★☆"
  expect first_tiles(tab)[0] == ("1", "2B-1, 2 of 3 stars")
}

test "a case that was given up is a replay once it's started over, and can still earn stars" {
  tab = open_tab("/")
  give_up(tab)
  expect not is_marked(tab)
  start_over(tab)
  tab.reload()
  expect tab.is_visible("0 pins") and is_marked(tab)
  expect first_tiles(tab) == [("1 replay", "2B-1, new, replay"), ("2", "2B-2, new")]

  solve(tab)
  expect tab.is_visible(role(:img, "2 of 3 stars")) and is_marked(tab)
  expect first_tiles(tab)[0] == ("1 replay", "2B-1, 2 of 3 stars, replay")
  expect copied_lines(tab)[..2]
    == ["The Million Dollar Pencil, case 2B-1 ★★☆ (replay)", "$8,748,892.36 → $5.35 in 0 pins"]
  tab.click("Next case")
  expect not is_marked(tab)
}

test "a replay's tile still says that it's started, or given up" {
  tab = open_tab("/")
  solve(tab)
  start_over(tab)
  pin(tab, "Acme", "100")
  expect first_tiles(tab)[0] == ("1 started replay", "2B-1, started, replay")
  give_up(tab)
  expect first_tiles(tab)[0] == ("1 given up replay", "2B-1, given up, replay")
}

test "a win in a tab that hasn't heard of the fresh start is a replay" {
  ahead = open_tab("/", browser: "other")
  give_up(ahead)
  start_over(ahead)

  tab = open_tab("/")
  tab.store(:local, key, ahead.stored(:local, key), is_heard: false)
  solve(tab)
  expect copied_lines(tab)[0] == "The Million Dollar Pencil, case 2B-1 ★★☆ (replay)"
}

test "a replay is marked in every tab, and can be started over again" {
  (one, another) = (open_tab("/"), open_tab("/"))
  for _ in 0..2 {
    solve(one)
    start_over(one)
    expect one.is_visible("Pin it") and one.count(css(".toast")) == 0
    expect is_marked(one) and is_marked(another)
  }
}

test "saying yes in both tabs makes one replay, and neither complains" {
  (one, another) = (open_tab("/"), open_tab("/"))
  solve(one)
  one.click("Start this case over")
  start_over(another)
  one.click("Wipe it")
  expect is_marked(one) and one.count(css(".toast")) == 0
}

test "a wipe that's refused marks nothing, even if the save has gone" {
  tab = open_tab("/")
  pin(tab, "Acme", "100")
  earlier = tab.stored(:local, key)
  solve(tab)
  tab.click("Start this case over")
  tab.store(:local, key, each(earlier, none))
  tab.click("Wipe it")
  expect tab.is_visible("This case has changed in another tab, so nothing was wiped.")
  expect not is_marked(tab)
}

test "a replay is marked when nothing can be saved" {
  tab = open_tab("/")
  solve(tab)
  tab.set_storage_full(true)
  start_over(tab)
  solve(tab)
  expect tab.is_visible("Back to earth!") and is_marked(tab)
}

// The page wrote this before it marked replays.
const old_save = `{"files":{"2B-1":{"pins":[],"arrows":[],"failed_fixes":[],"outcome":{"solved":{"shop":"acme","percent":100,"watch":{"one":"doodle"}}}},"HB-3":{"pins":[{"shop":"etch","price":500}],"arrows":[],"failed_fixes":[],"outcome":"open"}},"latest":{"grade":"medium","number":3}}`

test "an old save opens with all its work, and has no replay until a case is started over" {
  tab = open_blank_tab()
  tab.store(:local, key, old_save)
  tab.visit("/")
  expect tab.is_visible("Case HB-3") and not is_marked(tab)
  tab.visit("/?case=2B-1")
  expect tab.is_visible(role(:img, "2 of 3 stars")) and not is_marked(tab)
  start_over(tab)
  expect is_marked(tab)
  tab.visit("/?case=HB-3")
  expect tab.is_visible("Round 3, with Etch pinned at $5") and not is_marked(tab)
}
