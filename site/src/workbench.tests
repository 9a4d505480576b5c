// Plays made-up games on the page, and compares all its figures with a plain model after each move.
import random { Rng }
import test_tabs { BrowserTab, css, open_tab, role, wait }
import ./plain_market { peak, rounds_with, third_round }
import ./rules/cases
import ./rules/dealer
import ./rules/formula { Watch }
import ./rules/market { Market, Pin }
import ./rules/money { Cents, briefly, dollars }
import ./rules/puzzle { Puzzle }
import ./rules/repair { Fix }
import ./rules/shop { Link, Shop }
import ./steps/drawing { is_drawn, tick }
import ./steps/playing { copied_lines, give_up, pick, pin, progress, says_replay, start_over, tags }

with test_tabs

// What the player has done. `last_fix` is the fix that closed the case, once one has.
data Notes {
  pins: List<Pin> = [],
  arrows: List<Link> = [],
  failed: List<Fix> = [],
  last_fix: Fix? = none,
  has_given_up: Bool = false,
  has_started_over: Bool = false,
}

// These are on and beside the tripwires' thresholds, and at the limits of a price.
const pin_prices: List<Cents> = [1, 10, 24, 50, 777, 50_001, 500_000, 100_000_000, 99_999_999_999]

// Makes a pin, which may be an old one, and ticks or unticks one watcher.
fn experiment(tab: BrowserTab, market: Market, edit notes: Notes, edit rng: Rng) {
  fresh = Pin { shop: pick(Shop.all, edit rng), price: pick(pin_prices, edit rng) }
  held = pick(notes.pins + [fresh, fresh, fresh], edit rng)
  tab.click("Pin a price")
  pin(tab, held.shop.title, dollars(held.price))
  if not notes.pins.has(held) { notes.pins.push(held) }

  expected = price_tags(market, held)
  expect tags(tab) == expected.join(" ")
  expect tab.texts(css(".findings label"))
    == held.shop.others().map(shop => "{shop.title} {expected[Int(shop)]}")

  arrow = Link { watcher: pick(held.shop.others(), edit rng), rival: held.shop }
  tick(tab, held.shop.title, [arrow.watcher.title])
  if notes.arrows.find(arrow) is some(at) {
    notes.arrows.remove(at)
  } else {
    notes.arrows.push(arrow)
  }
}

fn random_fix(edit rng: Rng) -> Fix {
  shop = pick(Shop.all, edit rng)
  [a, b] = rng.sample(shop.others(), 2) else panic("a shop has eight rivals")
  watch = pick([Watch.one(a), Watch.cheaper(a, b), Watch.dearer(a, b)], edit rng)
  Fix { shop, percent: pick([50, 99, 100, 137, 200], edit rng), watch }
}

fn play_fix(tab: BrowserTab, market: Market, edit notes: Notes, fix: Fix) {
  tab.click("Fix a formula")
  tab.type("Shop to fix", fix.shop.title)
  tab.type("Percentage", "{fix.percent}")
  tab.type("Kind of formula", match fix.watch {
    :cheaper(_, _) => "the cheaper of"
    :dearer(_, _) => "the dearer of"
    else => "one rival"
  })

  for i, rival in fix.watch.rivals() { tab.type(["Rival", "Second rival"][i], rival.title) }
  expect tab.is_disabled("Try this fix") == notes.failed.has(fix)
  if notes.failed.has(fix) { return }

  tab.click("Try this fix")
  if peak(market, fix) <= 2000 { notes.last_fix = fix } else { notes.failed.push(fix) }
  expect_trial(tab, market, fix)
}

fn play_giving_up(tab: BrowserTab, puzzle: Puzzle, edit notes: Notes) {
  give_up(tab)
  notes.last_fix = puzzle.fix
  notes.has_given_up = true
  expect peak(puzzle.market, puzzle.fix) <= 2000
  expect_trial(tab, puzzle.market, puzzle.fix)
}

fn price_tags(market: Market, held: Pin?) -> List<Text> {
  (prices, usual) = (third_round(market, held), third_round(market, none))
  Shop.all.map(shop => {
    change = if held?.shop == shop { 0 } else { prices[Int(shop)] - usual[Int(shop)] }
    sign = if change > 0 { "▲ " } else if change < 0 { "▼ " } else { "" }
    "{sign}{dollars(prices[Int(shop)])}"
  })
}

fn expect_trial(tab: BrowserTab, market: Market, fix: Fix) {
  wait(4s)
  last = rounds_with(market, fix)[100]
  expect tags(tab)
    == last.map(price => if price > 2000 { "▲ {dollars(price)}" } else { dollars(price) }).join(" ")
  expect tab.texts(css(".headline")) == [dollars(last.max() else panic("there are nine shops"))]
}

fn expect_notes(tab: BrowserTab, market: Market, notes: Notes) {
  rows = notes.pins.map(held => {
    "{held.shop.title} at {briefly(held.price)} {price_tags(market, held).join(" ")}"
  })

  unpinned = "Nobody {price_tags(market, none).join(" ")}"
  expect tab.texts(css("tbody tr")) == [unpinned] + rows

  failed = if notes.failed.is_empty() { "" } else { ", {notes.failed.size} failed" }
  expect progress(tab)[2] == notes.pins.size.with_noun("pin", "pins") + failed
  expect says_replay(tab) == notes.has_started_over
}

// An open case gives nothing away: its arrows are the player's own, and aren't judged.
fn expect_open(tab: BrowserTab, market: Market, notes: Notes) {
  expect tab.count(css(".formulas, .verdict, .lit, .ink-wrong, .ink-missed, .ink-missed_loop")) == 0
  expect tab.count(css(".arrow")) == notes.arrows.size
  expect notes.arrows.all(arrow => is_drawn(tab, arrow))
  expect progress(tab)[1] == "{notes.arrows.size} drawn"

  tab.click("Fix a formula")
  expect tab.texts(css(".failures li")) == notes.failed.reversed().map(fix => {
    "{fix.shop.title} at {fix.formula().in_words()} hit {dollars(peak(market, fix))}"
  })
}

fn expect_closed(tab: BrowserTab, puzzle: Puzzle, notes: Notes, fix: Fix) {
  market = puzzle.market
  expect tab.texts(css(".formulas dd")) == market.formulas.map(formula => formula.in_words())
  expect tab.has_text(css(".remedy"), "{fix.shop.title} to {fix.formula().in_words()}")
  expect tab.has_text(css(".remedy"), "is then {dollars(peak(market, fix))}.")

  right = notes.arrows.count(arrow => market.links().has(arrow))
  wrong = notes.arrows.size - right
  expect progress(tab)[1] == "{right} right, {wrong} wrong"
  expect tab.count(css(".arrow.ink-wrong")) == wrong
  expect tab.count(css(".arrow.ink-missed, .arrow.ink-missed_loop")) == market.links().size - right

  is_mapped = wrong == 0 and right == market.links().size
  is_thrifty = notes.pins.size <= puzzle.allowance() and notes.failed.is_empty()
  stars = if notes.has_given_up { 0 } else { [true, is_mapped, is_thrifty].count(it => it) }
  expect tab.is_visible(role(:img, "{stars} of 3 stars"))
  if notes.has_given_up { return }

  expect copied_lines(tab)[0].ends_with(" (replay)") == notes.has_started_over
}

test "the page agrees with a plain model, move after move" {
  set_time_limit(120s)
  (seed, name) =
    each((1, "2B-2"), (2, "2B-3"), (3, "HB-19"), (4, "HB-20"), (5, "4H-19"), (6, "4H-20"))
  case = cases.named(name) else panic("it's on the shelf")
  puzzle = dealer.deal(case)
  var rng = random.new(seed), notes = Notes {}
  tab = open_tab("/?case={name}")

  for _ in 0..20 {
    match (notes.last_fix, rng.below(12)) {
      (_, 0..=1) => tab.reload()
      (some(_), _) => {
        start_over(tab)
        notes = Notes { has_started_over: true }
      }
      (_, 2) => play_giving_up(tab, puzzle, edit notes)
      (_, 3) => play_fix(tab, puzzle.market, edit notes, puzzle.fix)
      (_, 4..=6) => {
        fresh = random_fix(edit rng)
        fix = pick(notes.failed + [fresh, fresh, fresh], edit rng)
        play_fix(tab, puzzle.market, edit notes, fix)
      }
      else => experiment(tab, puzzle.market, edit notes, edit rng)
    }

    expect_notes(tab, puzzle.market, notes)
    match notes.last_fix {
      some(fix) => expect_closed(tab, puzzle, notes, fix)
      none => expect_open(tab, puzzle.market, notes)
    }
  }
}
