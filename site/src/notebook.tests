import json
import random
import test_tabs { css, open_tab }
import ./rules/money { Cents }
import ./steps/guessing { cell, guess, guess_truly, totals }
import ./steps/playing { pin, tags }
import ./steps/saving { open_with_save, put_save, write_save }

with test_tabs

// The file has no other fields, so those get their defaults.
fn save_with_pins(pins: [Pin]) -> Text {
  write_save([("2B-1", "\{\"pins\":{json.encode(pins.list())}}")])
}

test "the notebook has a row for each experiment, under the market with no pin" {
  tab = open_tab("/")
  expect tab.is_visible("Notebook") and tab.count(css("tbody tr")) == 1
  pin(tab, "Inky", "100")
  pin(tab, "Doodle", "1")
  pin(tab, "Inky", "100")
  expect tab.is_visible("Notebook")
  expect tab.texts(css("th")).join(" ")
    == "Pinned Acme Blotto Cedar Doodle Etch Folio Gumbo Hexa Inky"
  expect tab.texts(css("tbody tr")) == [
    "Nobody $4.59 $7.00 $1.73 $2.09 $4.03 $5.01 $5.21 $5.60 $4.58",
    "Inky at $100 $4.59 $7.00 $1.73 $2.09 ▲ $133.00 $5.01 $5.21 $5.60 $100.00",
    "Doodle at $1 $4.59 $7.00 ▼ $0.83 $1.00 $4.03 $5.01 $5.21 $5.60 $4.58",
  ]
}

test "an old experiment goes back on the map for free, even once the rows are sorted" {
  tab = open_tab("/")
  pin(tab, "Inky", "100")
  earlier = tags(tab)
  pin(tab, "Doodle", "1")
  tab.click("Fix a formula")
  tab.click("Pinned")
  expect tab.texts(css("tbody button")) == ["Doodle at $1", "Inky at $100", "Nobody"]
  tab.click("Inky at $100")
  expect tags(tab) == earlier and tab.is_visible("2 pins")
  expect tab.texts(css("legend")) == ["1 shop moved. Who watches Inky directly?"]
  tab.click("Nobody")
  expect tab.is_visible("Round 3, with nobody pinned")
}

test "a long notebook's later pages have their own experiments' prices" {
  pins = List.filled_by(60, i => Pin { shop: :inky, price: (i + 1) * 1000 })
  tab = open_with_save(save_with_pins(pins))
  expect tab.count(css("tbody tr")) < 61
  while not tab.is_disabled("Next page") { tab.click("Next page") }
  expect tab.texts(css("tbody tr")).last()
    == "Inky at $600 $4.59 $7.00 $1.73 $2.09 ▲ $798.00 $5.01 $5.21 $5.60 $600.00"

  // The totals cover every page.
  guess_truly(tab, [:etch])
  expect totals(tab) == "60 fit, 0 missed, 429 unknown"
  expect tab.texts(css("tbody tr")).last()
    == "Inky at $600 $4.59 $7.00 $1.73 $2.09 ▲ $798.00 fits $5.01 $5.21 $5.60 $600.00"
}

test "an edited save that repeats a pin has a row for each" {
  twice = Pin { shop: :inky, price: 500 }
  tab = open_with_save(save_with_pins([twice, Pin { shop: :acme, price: 1 }, twice]))
  expect tab.texts(css("tbody button")) == ["Nobody", "Inky at $5", "Acme at 1¢", "Inky at $5"]
  tab.click("Pinned")
  expect tab.texts(css("tbody button")) == ["Acme at 1¢", "Inky at $5", "Inky at $5", "Nobody"]
}

test "the marks and totals follow each pin and each guess" {
  tab = open_tab("/")
  expect tab.texts(css(".opening li")).join(", ")
    == "Acme $2.19, Blotto $1.99, Cedar $1.39, Doodle $2.09, Etch $2.89, Folio $2.39, Gumbo $2.49, Hexa $2.09, Inky $1.89"
  expect totals(tab) == "0 fit, 0 missed, 9 unknown"
  pin(tab, "Acme", "1,000,000")
  expect totals(tab) == "0 fit, 0 missed, 17 unknown"

  guess(tab, :folio, :bot(160, :one(:acme)))
  guess(tab, :gumbo, :bot(99, :one(:folio)))
  expect totals(tab) == "0 fit, 2 missed, 15 unknown"
  expect cell(tab, 1, :folio) == "▲ $1,590,000.00 missed, predicted $1,600,000.00"
  expect cell(tab, 1, :gumbo) == "▲ $1,574,100.00 missed, predicted $1,584,000.00"

  guess(tab, :folio, :bot(159, :one(:acme)))
  expect totals(tab) == "2 fit, 0 missed, 15 unknown"
  guess(tab, :acme, :bot(133, :one(:gumbo)))
  expect totals(tab) == "5 fit, 0 missed, 12 unknown"
  expect tab.texts(css("tbody tr"))[0]
    == "Nobody $4.59 fits $7.00 $1.73 $2.09 $4.03 $5.01 fits $5.21 fits $5.60 $4.58"
  expect cell(tab, 1, :acme) == "$1,000,000.00"
  expect tab.count(css(".arrow")) == 3 and tab.is_visible("1 pin")
}

test "a guess at the cheaper of two rivals needs both their prices" {
  tab = open_tab("/")
  guess(tab, :doodle, :steady(209))
  guess(tab, :cedar, :bot(83, :one(:doodle)))
  expect totals(tab) == "2 fit, 0 missed, 7 unknown"
  pin(tab, "Gumbo", "1¢")
  expect totals(tab) == "3 fit, 1 missed, 13 unknown"
  expect cell(tab, 1, :cedar) == "▼ $0.01 missed, predicted $1.73"
  guess(tab, :cedar, :bot(83, :cheaper(:gumbo, :doodle)))
  expect totals(tab) == "3 fit, 0 missed, 14 unknown"
  expect cell(tab, 1, :cedar) == "▼ $0.01 fits" and cell(tab, 0, :cedar) == "$1.73"
}

test "a tripwire needs its usual rival only while it isn't tripped" {
  tab = open_tab("/")
  guess(tab, :blotto, :bot(133, :spike(:folio, :cedar, 100_000)))
  for price in ["$1,000,000", "$1,000.00", "$1,000.01"] { pin(tab, "Cedar", price) }
  expect [1, 2, 3].map(row => cell(tab, row, :blotto))
    == ["▲ $1,330,000.00 fits", "$7.00", "$7.00 missed, predicted $1,330.01"]
  expect totals(tab) == "1 fit, 1 missed, 31 unknown"
}

test "sorting goes by shop and then by price, then backward, and then as the pins were made" {
  set_time_limit(120s)
  tab = open_tab("/")
  made = [
    ("Inky", "$5"), ("Acme", "$1,000,000"), ("Acme", "1¢"), ("Cedar", "$1,000"), ("Acme", "$100"),
    ("Cedar", "$999"), ("Acme", "$2.50"),
  ]
  for (shop, price) in made { pin(tab, shop, price) }
  ascending: List<Text> = [
    "Acme at 1¢", "Acme at $2.50", "Acme at $100", "Acme at $1,000,000", "Cedar at $999",
    "Cedar at $1,000", "Inky at $5", "Nobody",
  ]
  tab.click("Pinned")
  expect tab.texts(css("tbody button")) == ascending
  expect [0, 1, 2, 3].map(row => cell(tab, row, :folio))
    == ["▼ $0.02", "▼ $3.98", "▲ $159.00", "▲ $1,590,000.00"]
  tab.click("Pinned")
  expect tab.texts(css("tbody button")) == ascending.reversed()
  tab.click("Pinned")
  expect tab.texts(css("tbody button"))
    == ["Nobody"] + made.map(((shop, price)) => "{shop} at {price}")
}

test "made-up pins of every size are in order on every page, in either direction" {
  set_time_limit(120s)
  var rng = random.new(each(1, 2, 3)), pins = List<Pin>()
  while pins.size < 60 {
    price = Cents.of(rng.below(10.pow(1 + rng.below(11)))) else continue
    made = Pin { shop: Shop.all[rng.below(9)], price }
    if not pins.has(made) { pins.push(made) }
  }

  tab = open_tab("/")
  put_save(tab, save_with_pins(pins))
  sorted = pins.sorted_by(it => (Int(it.shop), it.price))
  ascending = sorted.map(it => "{it.shop.title} at {briefly(it.price)}") + ["Nobody"]
  for expected in [ascending, ascending.reversed()] {
    tab.click("Pinned")
    var rows = tab.texts(css("tbody button"))
    while not tab.is_disabled("Next page") {
      tab.click("Next page")
      rows.append(tab.texts(css("tbody button")))
    }

    expect rows == expected
  }
}
