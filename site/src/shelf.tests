import test_tabs { css, open_tab, role }
import ./steps/guessing { fill_in }
import ./steps/playing { give_up, open_from_shelf, pin, try_fix }

with test_tabs

test "the shelf says how each case stands" {
  tab = open_tab("/")
  try_fix(tab, "Acme", "Doodle")
  tab.click("Next case")
  pin(tab, "Acme", "1")
  tab.click("Case 2B-2")
  expect tab.count(css(".cases a")) == 60
  for label in ["2B-1, 2 of 3 stars", "2B-2, started", "2B-3, new"] {
    expect tab.is_visible(role(:link, label))
  }

  expect tab.count(css(".cases .lit")) == 2
}

test "a case that was given up says so, and has no stars" {
  tab = open_tab("/")
  give_up(tab)
  tab.click("Case 2B-1")
  expect tab.is_visible(role(:link, "2B-1, given up")) and tab.count(css(".cases .lit")) == 0
}

test "choosing a case closes the shelf, and Back returns to the earlier one" {
  tab = open_tab("/")
  pin(tab, "Acme", "1")
  tab.click("Case 2B-1")
  tab.click(role(:link, "4H-7, new"))
  expect tab.count(css("dialog")) == 0 and tab.is_visible("Case 4H-7") and tab.is_visible("0 pins")
  expect tab.has_text(css(".brief"), "Two loops")
  tab.back()
  expect tab.is_visible("Case 2B-1") and tab.is_visible("1 pin")
}

test "leaving a case drops its half-written guess and fix" {
  tab = open_tab("/")
  fill_in(tab, :acme, :bot(137, :one(:gumbo)))
  tab.click("Fix a formula")
  tab.type("Percentage", "85")
  open_from_shelf(tab, "2B-2")
  tab.back()
  tab.click("Fix a formula")
  expect tab.value("Percentage") == "100"
  tab.click("Test a theory")
  expect tab.value("Guessed percentage") == "100" and tab.value("Guessed rival") == ""
}
