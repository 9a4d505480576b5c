// Questions that are left open while another tab plays.
import test_tabs { BrowserTab, css, open_tab, wait }
import ./playing { pin, try_fix }

with test_tabs

fn ask_to_give_up(tab: BrowserTab) {
  tab.click("Fix a formula")
  tab.click("Give up and see the answer")
}

fn start_over(tab: BrowserTab) {
  tab.click("Start this case over")
  tab.click("Wipe it")
}

test "a question that was left open doesn't give up the game that another tab has begun since" {
  (one, another) = (open_tab("/"), open_tab("/"))
  pin(one, "Acme", "100")
  ask_to_give_up(one)
  try_fix(another, "Acme", "Doodle")
  start_over(another)
  pin(another, "Cedar", "100")
  one.click("Show me")
  expect one.is_visible("This case has changed in another tab, so nothing was given up.")
  wait(4s)
  for tab in [one, another] {
    expect tab.is_visible("1 pin") and tab.has_text(css(".goals"), "replay")
    expect not tab.is_visible("The secret formulas") and tab.is_visible("Fix a formula")
  }

  ask_to_give_up(one)
  one.click("Show me")
  expect one.is_visible("Here's what happened") and another.is_visible("The secret formulas")
}
