import test_tabs { css, open_tab, wait }
import ./rules/money { read_price }
import ./steps/playing { fill_in_fix, pin, tags, try_fix }

with test_tabs

test "the workshop has today's prices on the map" {
  tab = open_tab("/")
  wait(3s)
  tab.click("Fix a formula")
  expect tab.is_visible("Round 60, with the bots left alone")
  expect tags(tab).starts_with("▲ $5,745,847.90 ▲ $8,748,892.36 $1.73 $2.09 ")
}

test "all through the climb, just the prices above $20 are marked" {
  tab = open_tab("/")
  tab.click("Fix a formula")
  var counts = Set<Int>()
  for _ in 0..20 {
    shown = tab.texts(css(".map .tag"))
    for tag in shown {
      price = read_price(tag.strip_prefix("▲") else tag) else panic("a tag has a price")
      expect tag.starts_with("▲") == (price > 2000)
    }

    marked = shown.count(tag => tag.starts_with("▲"))
    expect (tab.count(css(".headline.grounded")) == 1) == (marked == 0)
    counts.add(marked)
    wait(40ms)
  }

  expect counts.has(0) and counts.has(7)
}

test "cutting the loop brings every price down" {
  tab = open_tab("/")
  try_fix(tab, "Acme", "Doodle")

  // Acme matches Doodle's $2.09. Folio is 159% of that, and the rest follow from Folio.
  expect tags(tab) == "$2.09 $4.42 $1.73 $2.09 $3.84 $3.32 $3.29 $5.35 $2.89"
  expect tab.is_visible("Round 100, with Acme's formula changed")
  expect tab.texts(css(".ticker p"))[..2] == ["Round 100 · One pencil, at Hexa", "$5.35"]
  expect tab.has_text(css(".brief"), "It held")
}

test "neither a pin nor a failed fix is in the next fix's trial" {
  tab = open_tab("/")
  pin(tab, "Doodle", "100")
  try_fix(tab, "Hexa", "Doodle")
  try_fix(tab, "Acme", "Doodle")
  expect tags(tab) == "$2.09 $4.42 $1.73 $2.09 $3.84 $3.32 $3.29 $5.35 $2.89"
}

test "a failed fix's peak is taken from all the scored rounds" {
  tab = open_tab("/")
  tab.click("Fix a formula")
  tab.type("Percentage", "50")
  try_fix(tab, "Acme", "Folio")

  // Prices sink slowly, so this is round 71's. By round 72 the highest is $3,858,677.97.
  expect tab.texts(css(".failures li")) == ["Acme at 50% of Folio hit $5,872,956.41"]
}

test "the right shop can still be given a wrong formula" {
  tab = open_tab("/")
  tab.click("Fix a formula")
  tab.type("Percentage", "50")
  tab.type("Kind of formula", "the dearer of")
  tab.type("Second rival", "Gumbo")
  try_fix(tab, "Acme", "Doodle")
  expect tab.has_text(css(".failures li"), "Acme at 50% of the dearer of Doodle and Gumbo")

  tab.type("Kind of formula", "the cheaper of")
  try_fix(tab, "Acme", "Doodle")
  expect tab.count(css(".headline.grounded")) == 1
}

test "an unfinished fix says what it needs, and can't be tried" {
  tab = open_tab("/")
  tab.click("Fix a formula")
  expect tab.texts(css(".advice")) == ["Choose whom Acme should watch."]
  tab.type("Rival", "Doodle")
  expect not tab.is_disabled("Try this fix")

  tab.click(css(".shop.shop-doodle"))
  expect tab.texts(css(".advice")) == ["Doodle can't watch itself."]
  tab.click(css(".shop.shop-acme"))
  tab.type("Kind of formula", "the cheaper of")
  tab.type("Second rival", "Doodle")
  expect tab.texts(css(".advice")) == ["Choose two different rivals."]
  tab.type("Second rival", "Etch")

  for typed in ["", "49", "201", "99.5"] {
    tab.type("Percentage", typed)
    tab.press_in("Percentage", "enter")
    expect tab.texts(css(".advice")) == ["The percentage has to be a whole number from 50 to 200."]
    expect tab.is_disabled("Try this fix")
  }
}

test "a fix with several faults is asked for its percentage first, and then for its rivals" {
  tab = open_tab("/")
  fill_in_fix(tab, "Cedar", "Cedar")
  tab.type("Kind of formula", "the cheaper of")
  expect tab.texts(css(".advice")) == ["Choose whom Cedar should watch."]
  tab.type("Second rival", "Cedar")
  expect tab.texts(css(".advice")) == ["Cedar can't watch itself."]
  tab.type("Percentage", "49")
  expect tab.texts(css(".advice")) == ["The percentage has to be a whole number from 50 to 200."]
}

test "a half-written fix is still there after a look at the lab" {
  tab = open_tab("/")
  tab.click("Fix a formula")
  tab.type("Percentage", "85")
  tab.click("Pin a price")
  tab.click("Fix a formula")
  expect tab.value("Percentage") == "85"
}
