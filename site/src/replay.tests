// How a case that has been started over is marked.
import test_tabs { css, open_tab, role }
import ./steps/playing { copied_lines, give_up, pin, says_replay, start_over, tile, try_fix }
import ./steps/saving { fall_behind }

with test_tabs

test "a case that was given up is a replay once it's started over, and can still earn stars" {
  tab = open_tab("/")
  give_up(tab)
  expect not says_replay(tab)
  start_over(tab)
  tab.reload()
  expect tab.is_visible("0 pins") and says_replay(tab)
  expect tile(tab, "2B-1") == ("1 replay", "2B-1, new, replay", 0)
  expect tile(tab, "2B-2") == ("2", "2B-2, new", 0)

  try_fix(tab, "Acme", "Doodle")
  expect tab.is_visible(role(:img, "2 of 3 stars")) and says_replay(tab)
  expect tile(tab, "2B-1") == ("1 replay", "2B-1, 2 of 3 stars, replay", 2)
  expect copied_lines(tab)[..2]
    == ["The Million Dollar Pencil, case 2B-1 ★★☆ (replay)", "$8,748,892.36 → $5.35 in 0 pins"]
  tab.click("Next case")
  expect not says_replay(tab)
}

test "a replay's tile still says that it's started, or given up" {
  tab = open_tab("/")
  try_fix(tab, "Acme", "Doodle")
  start_over(tab)
  pin(tab, "Acme", "100")
  expect tile(tab, "2B-1") == ("1 started replay", "2B-1, started, replay", 0)
  give_up(tab)
  expect tile(tab, "2B-1") == ("1 given up replay", "2B-1, given up, replay", 0)
}

test "a win in a tab that hasn't heard of the fresh start is a replay" {
  ahead = open_tab("/", browser: "other")
  give_up(ahead)
  start_over(ahead)

  tab = open_tab("/")
  fall_behind(tab, ahead)
  try_fix(tab, "Acme", "Doodle")
  expect copied_lines(tab)[0] == "The Million Dollar Pencil, case 2B-1 ★★☆ (replay)"
}

test "a replay is marked in every tab, and can be started over again" {
  (one, another) = (open_tab("/"), open_tab("/"))
  for _ in 0..2 {
    try_fix(one, "Acme", "Doodle")
    start_over(one)
    expect one.is_visible("Pin it") and one.count(css(".toast")) == 0
    expect says_replay(one) and says_replay(another)
  }
}

test "a replay is marked when nothing can be saved" {
  tab = open_tab("/")
  try_fix(tab, "Acme", "Doodle")
  tab.set_storage_full(true)
  start_over(tab)
  try_fix(tab, "Acme", "Doodle")
  expect tab.is_visible("Back to earth!") and says_replay(tab)
}
