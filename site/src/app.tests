import json
import test_tabs { BrowserTab, css, open_tab, role, wait }
import ./chart
import ./rules/casefile { Casefile }
import ./rules/dealer
import ./rules/shop { Shop }
import ./steps/drawing { tick }
import ./steps/guessing { cell, guess, open_with_guesses, true_theory }
import ./steps/playing { pin, try_fix }
import ./steps/saving { open_with_save, write_save }

with test_tabs

test "the address chooses the case" {
  tab = open_tab("/?case=4H-1")
  wait(3s)
  expect tab.texts(css(".headline")) != ["$8,748,892.36"]
  tab.visit("/?case=nonsense")
  wait(3s)
  expect tab.texts(css(".headline")) == ["$8,748,892.36"]
}

fn tick_at_price(tab: BrowserTab, rival: Str, watcher: Str, price: Str) {
  expect tab.texts(css(".findings label")).has("{watcher} ▲ {price}")
  tick(tab, rival, [watcher])
}

test "the short game in README.md runs as it's shown there" {
  tab = open_tab("/?case=2B-1")
  tab.click("Pin it")
  expect tab.texts(css("legend")) == ["6 shops moved. Who watches Acme directly?"]
  tick_at_price(tab, "Acme", "Folio", "$1,590,000.00")

  pin(tab, "Folio", "$1,000,000")
  tick_at_price(tab, "Folio", "Blotto", "$1,330,000.00")
  tick_at_price(tab, "Folio", "Gumbo", "$990,000.00")
  tick_at_price(tab, "Folio", "Inky", "$870,000.00")

  pin(tab, "Gumbo", "$1,000,000")
  tick_at_price(tab, "Gumbo", "Acme", "$1,330,000.00")
  expect tab.texts(css(".board footer")) == ["Your map has 1 loop: Acme → Gumbo → Folio → Acme"]
  expect [1, 2, 3].all(row => cell(tab, row, :doodle) == "$2.09")

  try_fix(tab, "Acme", "Doodle")
  expect tab.is_visible("Back to earth!") and tab.has_text(css(".remedy"), "is then $5.35.")
  expect tab.is_visible(role(:img, "2 of 3 stars")) and tab.is_visible("5 of 10 arrows drawn")
}

test "the guide opens and closes, and leaves the game as it was" {
  tab = open_tab("/")
  tab.click("Pin it")
  tab.click("How to play")
  expect tab.has_text(css("dialog"), "no price is above $20 from round 71 to round 100")
  expect tab.has_text(css("dialog"), "Guess any shop's formula, for free.")
  expect tab.has_text(css("dialog"), "each step's predicted price beside the real one")
  expect tab.has_text(css("dialog"), "real prices that aren't in your notebook stay hidden")
  tab.press("escape")
  expect tab.count(css("dialog")) == 0 and tab.is_visible("1 pin")
}

// This save has every case solved, which is the most that the shelf ever has to work out.
fn everything_solved() -> Text {
  write_save(cases.all_cases().map(case => {
    puzzle = dealer.deal(case)
    var file = Casefile()
    for link in puzzle.market.links() { file.set_arrow(link, true) }
    file.try_fix(puzzle.market, puzzle.fix)
    (case.name(), json.encode(file))
  }))
}

test "a player who has solved everything has 180 stars, and no next case" {
  tab = open_with_save(everything_solved(), address: "/?case=4H-20")
  expect tab.count(css(".culprit")) == 2 and not tab.is_visible("Next case")
  tab.click("Case 4H-20")
  expect tab.count(css(".cases .lit")) == 180
}

// The record in rules/dealer.tests is checked on native code, and the page deals in JavaScript.
test "the page deals every case as it's recorded" {
  set_time_limit(120s)
  tab = open_with_save(everything_solved(), address: "/?case=2B-1")
  for case in cases.all_cases() {
    puzzle = dealer.deal(case)
    expect tab.texts(css(".formulas dd")) == puzzle.market.formulas.map(it => it.in_words())
    expect tab.has_text(css(".goals"), "At most {puzzle.allowance()} pins")
    for shop in Shop.all {
      expect tab.attribute(css("polyline.shop-{shop.name}"), "points")
        == chart.line_points(repair.trial(puzzle.market, puzzle.fix), shop)
    }

    if case.next() is not none { tab.click("Next case") }
  }
}

test "no order of clicks, keys and reloads breaks the page" {
  set_time_limit(120s)
  open_tab(each("/", "/?case=4H-2")).run_random_steps(80)
}

test "the page fits a small phone, even with the longest prices" {
  set_time_limit(120s)
  tab = open_tab("/")
  tab.resize(360, 740)
  pin(tab, "Acme", "999,999,999.99")
  expect not tab.overflows_horizontally(css("html"))
  try_fix(tab, "Hexa", "Doodle")
  expect not tab.overflows_horizontally(css("html"))
  try_fix(tab, "Acme", "Doodle")
  expect tab.is_visible("Back to earth!") and not tab.overflows_horizontally(css("html"))
}

test "a theory works by touch on a small phone, even with the longest prices" {
  set_time_limit(120s)
  tab = open_with_guesses(true_theory)
  tab.resize(360, 740)
  pin(tab, "Acme", "999,999,999.99")
  guess(tab, :inky, :bot(99, :crash(:folio, :acme, 99_999_999_999)))
  expect not tab.overflows_horizontally(css("html"))
    and not tab.overflows_horizontally(css("[role=tablist]"))
  tab.tap("Inky, with Acme pinned at $999,999,999.99: missed, predicted $989,999,999.99")
  box = tab.bounding_box(css(".working"))
  expect 0.0 <= box.x
    and box.x + box.width <= 360.0
    and not tab.overflows_horizontally(css(".working"))
  tab.tap("Close")

  tab.tap("Fix a formula")
  tab.type("Rival", "Doodle")
  tab.tap("Rehearse on my theory")
  expect tab.count(css(".rehearsal")) == 1 and not tab.overflows_horizontally(css("html"))
  try_fix(tab, "Acme", "Doodle")
  expect tab.count(css(".guess")) == 9 and not tab.overflows_horizontally(css("html"))
}

test "no order of clicks, keys and reloads breaks a page that has a theory" {
  set_time_limit(120s)
  open_with_guesses(true_theory).run_random_steps(60)
}
