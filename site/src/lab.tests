import test_tabs { css, open_tab, role }
import ./rules/cases
import ./rules/dealer
import ./steps/playing { pin, tags, try_fix }

with test_tabs

test "before any pin, the map has the market's third round" {
  tab = open_tab("/")
  expect tags(tab) == "$4.59 $7.00 $1.73 $2.09 $4.03 $5.01 $5.21 $5.60 $4.58"
  expect tab.is_visible("Round 3, with nobody pinned")
}

test "a pin of a million reaches three arrows away" {
  tab = open_tab("/")
  tab.click("Pin it")

  // Folio is 159% of Acme. Blotto, Gumbo and Inky copy Folio, and Etch and Hexa are a step further.
  expect tags(tab)
    == "$1,000,000.00 ▲ $2,114,700.00 $1.73 $2.09 ▲ $1,839,789.00 ▲ $1,590,000.00 "
      + "▲ $1,574,100.00 ▲ $2,558,787.00 ▲ $1,383,300.00"
  expect tab.is_visible("Round 3, with Acme pinned at $1,000,000")
}

test "a shop is chosen on the map, and a price from the suggestions" {
  tab = open_tab("/")
  tab.click(css(".shop.shop-doodle"))
  tab.click("$1")
  tab.click("Pin it")
  expect tags(tab) == "$4.59 $7.00 ▼ $0.83 $1.00 $4.03 $5.01 $5.21 $5.60 $4.58"
}

test "each experiment starts from the same market, whatever came before" {
  tab = open_tab("/")
  pin(tab, "Gumbo", "12.34")
  first = tags(tab)
  pin(tab, "Acme", "999,999,999.99")
  expect tags(tab) != first
  pin(tab, "Gumbo", "12.34")
  expect tags(tab) == first
}

test "a failed fix is in no experiment, old or new, even after a reload" {
  tab = open_tab("/")
  unpinned = tags(tab)
  pin(tab, "Acme", "100")
  try_fix(tab, "Hexa", "Doodle")
  if each(false, true) { tab.reload() }
  tab.click("Pin a price")

  // Hexa is still 121% of Blotto. If it matched Doodle, it would charge $2.09.
  expect tags(tab)
    == "$100.00 ▲ $211.47 $1.73 $2.09 ▲ $183.98 ▲ $159.00 ▲ $157.41 ▲ $255.88 ▲ $138.33"
  pin(tab, "Doodle", "1")
  expect tags(tab) == "$4.59 $7.00 ▼ $0.83 $1.00 $4.03 $5.01 $5.21 $5.60 $4.58"
  expect tab.texts(css(".findings label")).has("Hexa $5.60")
  expect tab.texts(css("tbody tr")).last() == "Doodle at $1 {tags(tab)}"
  tab.click("Nobody")
  expect tags(tab) == unpinned
}

test "Blotto only notices Cedar at an extreme price" {
  tab = open_tab("/")
  pin(tab, "Cedar", "25,000")
  expect tab.count(css(".map .tag-up")) == 0
  pin(tab, "Cedar", "25,001")
  expect tab.texts(css(".shop.shop-blotto .tag")) == ["▲ $33,251.33"]
}

test "a price that can't be pinned is explained, and runs nothing" {
  tab = open_tab("/")
  tab.type("Price to pin", each("", "0", "1.005", "lots", "1000000000"))
  tab.press_in("Price to pin", "enter")
  expect tab.is_disabled("Pin it") and tab.is_visible("Round 3, with nobody pinned")
  expect tab.has_text(role(:alert), "Give a price in whole cents")
}

test "the findings list the other shops, and count those that moved" {
  tab = open_tab("/")
  pin(tab, "Inky", "1,000,000")
  expect tab.texts(css("legend")) == ["1 shop moved. Who watches Inky directly?"]
  expect tab.texts(css(".findings label")) == [
    "Acme $4.59",
    "Blotto $7.00",
    "Cedar $1.73",
    "Doodle $2.09",
    "Etch ▲ $1,330,000.00",
    "Folio $5.01",
    "Gumbo $5.21",
    "Hexa $5.60",
  ]
  expect tab.has_text(css(".tip"), "Count the zeros")

  pin(tab, "Hexa", "1,000,000")
  expect tab.texts(css("legend")) == ["Nobody moved. Who watches Hexa directly?"]
  expect tab.has_text(css(".tip"), "only notice a rival whose price is extreme")
}

test "the tip doesn't rule out a watcher that switched to its other rival" {
  // Cedar charges 121% of the cheaper of Acme and Inky.
  tab = open_tab("/?case=2B-3")
  pin(tab, "Acme", "1,000,000")
  expect tab.texts(css(".findings label"))[..2] == ["Blotto ▲ $990,000.00", "Cedar ▲ $4.22"]
  expect tab.has_text(css(".tip"), "may still watch this shop")
}

test "the tip doesn't say to count zeros when a direct watcher has hit the limit" {
  // Blotto charges 133% of Folio.
  tab = open_tab("/")
  pin(tab, "Folio", "900,000,000")
  expect tab.texts(css(".findings label")).has("Blotto ▲ $999,999,999.99")
  expect not tab.has_text(css(".tip"), "Count the zeros")
}

// These are the suggested pin, and round ones from the smallest up to the limit of a price.
const round_dollars: List<Int> = [10_000, 30_000, 1_000_000, 490_000_000, 700_000_000, 999_990_000]

test "wherever the tip says to count zeros, they're right, or it says how to find the rest" {
  market = dealer.deal(each(cases.all_cases())).market
  for pinned in Shop.all {
    for price in round_dollars.map(whole => whole * 100) {
      advice = tip(price, 1)
      if price == million_dollars { expect advice.contains("Count the zeros") }
      if not advice.contains("Count the zeros") { continue }

      prices = market.experiment(Pin { shop: pinned, price })
      for other in pinned.others() {
        is_watcher = market.formula(other).rivals().has(pinned)
        if prices.at(other) % (price / 100) == 0 {
          expect is_watcher
        } else if is_watcher {
          // It has to have copied someone else, and not have been stopped short by the limit.
          expect market.formula(other) is :bot(percent, _)
            and price * percent / 100 <= highest_price
          expect advice.contains("1¢")
          expect market.experiment(Pin { shop: pinned, price: 1 }).at(other) <= 2
        }
      }
    }
  }
}
