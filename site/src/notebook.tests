import test_tabs { css, open_tab }
import ./playing { pin, tags }

with test_tabs

test "the notebook has a row for each experiment, under the market with no pin" {
  tab = open_tab("/")
  expect not tab.is_visible("Notebook")
  pin(tab, "Inky", "100")
  pin(tab, "Doodle", "1")
  pin(tab, "Inky", "100")
  expect tab.is_visible("Notebook")
  expect tab.texts(css("th")).join(" ")
    == "Pinned Acme Blotto Cedar Doodle Etch Folio Gumbo Hexa Inky"
  expect tab.texts(css("tbody tr")) == [
    "Nobody $4.59 $7.00 $1.73 $2.09 $4.03 $5.01 $5.21 $5.60 $4.58",
    "Inky at $100 $4.59 $7.00 $1.73 $2.09 ▲ $133.00 $5.01 $5.21 $5.60 $100.00",
    "Doodle at $1 $4.59 $7.00 ▼ $0.83 $1.00 $4.03 $5.01 $5.21 $5.60 $4.58",
  ]
}

test "an old experiment goes back on the map for free, even once the rows are sorted" {
  tab = open_tab("/")
  pin(tab, "Inky", "100")
  earlier = tags(tab)
  pin(tab, "Doodle", "1")
  tab.click("Fix a formula")
  tab.click("Pinned")
  expect tab.texts(css("tbody button")) == ["Doodle at $1", "Inky at $100", "Nobody"]
  tab.click("Inky at $100")
  expect tags(tab) == earlier and tab.is_visible("2 pins")
  expect tab.texts(css("legend")) == ["1 shop moved. Who watches Inky directly?"]
  tab.click("Nobody")
  expect tab.is_visible("Round 3, with nobody pinned")
}

test "a long notebook's later pages have their own experiments' prices" {
  pins = List.filled_by(60, i => "\{\"shop\":\"inky\",\"price\":{(i + 1) * 1000}}").join(",")
  tab = open_tab("/")
  tab.store(:local, "million-dollar-pencil", `{"files":{"2B-1":{"pins":[` + pins + "]}}}")
  tab.reload()
  expect tab.count(css("tbody tr")) < 61
  while not tab.is_disabled("Next page") { tab.click("Next page") }
  expect tab.texts(css("tbody tr")).last()
    == "Inky at $600 $4.59 $7.00 $1.73 $2.09 ▲ $798.00 $5.01 $5.21 $5.60 $600.00"
}
