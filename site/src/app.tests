import test_tabs { css, open_tab, wait }

with test_tabs

test "the address chooses the case" {
  tab = open_tab("/?case=4H-1")
  wait(3s)
  expect tab.texts(css(".headline")) != ["$8,748,892.36"]
  tab.visit("/?case=nonsense")
  wait(3s)
  expect tab.texts(css(".headline")) == ["$8,748,892.36"]
}

test "the guide opens and closes, and leaves the game as it was" {
  tab = open_tab("/")
  tab.click("Pin it")
  tab.click("How to play")
  expect tab.has_text(css("dialog"), "no price is above $20 from round 71 to round 100")
  tab.press("escape")
  expect tab.count(css("dialog")) == 0 and tab.is_visible("1 pin")
}
