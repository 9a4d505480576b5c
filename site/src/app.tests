import test_tabs { css, open_tab, wait }

with test_tabs

test "the address chooses the case" {
  tab = open_tab("/?case=4H-1")
  wait(3s)
  expect tab.texts(css(".headline")) != ["$8,748,892.36"]
  tab.visit("/?case=nonsense")
  wait(3s)
  expect tab.texts(css(".headline")) == ["$8,748,892.36"]
}
