import test_tabs { BrowserTab, css, open_blank_tab, open_tab, wait }
import ./steps/playing { begin_trial }

with test_tabs

test "the price climbs from the opening to today" {
  tab = open_tab("/")
  expect tab.texts(css(".ticker p"))
    == ["Round 0 · One pencil, at Etch", "$2.89", "That's about the price of a pencil."]
  wait(3s)
  expect tab.texts(css(".ticker p")) == [
    "Round 60 · One pencil, at Blotto",
    "$8,748,892.36",
    "That's about the price of a private island.",
  ]
}

test "each shop's line runs through its own prices" {
  tab = open_tab("/")
  wait(3s)

  // Blotto goes from $1.99, which is 2.30 decades of the 11, to 8.94. Doodle stays at 2.32.
  blotto = tab.attribute(css("polyline.shop-blotto"), "points") else ""
  doodle = tab.attribute(css("polyline.shop-doodle"), "points") else ""
  expect blotto.starts_with("0,79.1 ") and blotto.ends_with(" 60,18.7")
  expect doodle.starts_with("0,78.9 ") and doodle.ends_with(" 60,78.9")
}

// Gives a position on the chart, to the nearest percent.
fn position(tab: BrowserTab, selector: Str, side: Str) -> Text {
  (_, rest) = (tab.attribute(css(selector), "style") else "").cut_text("{side}:")
  (number, _) = (rest else "").cut('%')
  (number.trim().to_float() else panic("it has no {side}")).to_fixed(0)
}

test "the chart's marks and its pencil are where their figures say" {
  tab = open_tab("/")
  wait(3s)

  // $20 is 3.30 decades above a cent, which is 30% of the way up.
  expect position(tab, ".earth", "top") == "70"
  expect position(tab, ".today", "left") == "60" and position(tab, ".scored", "left") == "71"
  expect position(tab, ".pencil", "left") == "60" and position(tab, ".pencil", "top") == "19"
}

test "with reduced motion, the chart goes straight to its end, and so does a trial" {
  tab = open_blank_tab()
  tab.set_reduced_motion(true)
  tab.visit("/")
  expect tab.texts(css(".headline")) == ["$8,748,892.36"]
  begin_trial(tab, "Acme", "Doodle")
  expect tab.texts(css(".headline")) == ["$5.35"] and tab.is_visible("Back to earth!")
}
