// Makes up theories on the page, and compares their marks, totals, workings and rehearsals with a
// plain model. While a case is open, the model gets its prices from the screen and no secret
// formulas, so if the page used one, they would differ.
import random { Rng }
import test_tabs { BrowserTab, css, open_tab }
import ./plain_market { peak, prices_in, third_round }
import ./plain_theory { Paper }
import ./rules/cases
import ./rules/dealer
import ./rules/formula { Formula, Prices, Watch }
import ./rules/market { Market, Pin }
import ./rules/money { Cents, dollars, read_price }
import ./rules/repair { Fix }
import ./rules/shop { Shop }
import ./working_dialog { price_name }
import ./steps/guessing { guess, no_telling, rehearse, totals, working_of }
import ./steps/playing { give_up, pick, pin, progress }

with test_tabs

// Pins and thresholds share these, so that a tripwire is often just on its threshold.
const prices: List<Cents> = [1, 25, 300, 50_000, 100_000_000, 99_999_999_999]

fn wild_guess(shop: Shop, edit rng: Rng) -> Formula {
  [a, b] = rng.sample(shop.others(), 2) else panic("a shop has eight rivals")
  price = pick(prices, edit rng)
  if rng.below(6) == 0 { return :steady(price) }
  watches: List<Watch> = [
    :one(a),
    :cheaper(a, b),
    :dearer(a, b),
    :spike(a, b, price),
    :crash(a, b, price),
  ]
  watch = pick(watches, edit rng)
  :bot(50 + rng.below(151), watch)
}

fn read_prices(texts: [Text]) -> List<Int> {
  texts.map(text => Int(read_price(text.cut('$').1 else "") else panic("it has a price")))
}

fn expect_marks(tab: BrowserTab, guesses: [Formula?], pins: [Pin?]) {
  opening = read_prices(tab.texts(css(".opening li")))
  (tags, cells) = (tab.texts(css("tbody .tag")), tab.texts(css("tbody .cell")))
  real = read_prices(tags)
  var fit = 0, missed = 0, unknown = 0
  for row, held in pins {
    for shop in Shop.all {
      at = row * 9 + Int(shop)
      var mark = ""
      match (Paper { guesses, opening, pin: held }).price(shop, 3) {
        _ if held?.shop == shop => {}
        none => unknown += 1
        some(price) if price == real[at] => (fit, mark) = (fit + 1, " fits")
        some(price) => (missed, mark) = (missed + 1, " missed, predicted {dollars(price)}")
      }

      expect cells[at] == tags[at] + mark
    }
  }

  expect totals(tab) == "{fit} fit, {missed} missed, {unknown} unknown"
}

// Gives a working's finding and then its lines. `real` has no price where the player can't see one.
fn plain_working(paper: Paper, target: Shop, real: fn(Int, Shop) -> Int?) -> List<Text> {
  var lines = List<Text>(), finding: Text? = none
  for round in 0..=3 {
    var wrong = List<Text>()
    for shop in Shop.all.filter(shop => paper.has_line(target, shop, round)) {
      predicted = paper.price(shop, round) else panic("a line's price is known")
      seen = real(round, shop)
      var line = if round == 0 { "Opening {shop.title}" } else { "Round {round} {shop.title}" }
      if seen is none { finding = finding else no_telling }
      if seen is some(price) and price != predicted {
        wrong.push(shop.title)
        line += " differs"
      }

      if paper.pin?.shop == shop {
        line += " pinned"
      } else if round > 0 and paper.guesses[Int(shop)] is some(formula) {
        line += " {formula.in_words()}"
      }

      lines.push("{line} {dollars(predicted)} {seen.map(price => dollars(price)) else "hidden"}")
    }

    if finding is none and wrong.pop() is some(last) {
      names = if wrong.is_empty() { last } else { "{wrong.join(", ")} and {last}" }
      finding = "It first goes wrong at {names}, in round {round}."
    }
  }

  [finding else "Every step agrees."] + lines
}

// Opens every working in a row. The model is given the market only once the case has closed.
fn expect_workings(tab: BrowserTab, guesses: [Formula?], row: Int, held: Pin?, revealed: Market?) {
  paper = Paper { guesses, opening: read_prices(tab.texts(css(".opening li"))), pin: held }
  third = read_prices(tab.texts(css("tbody .tag")))[row * 9..][..9].list()
  for target in Shop.all.filter(shop => held?.shop != shop) {
    predicted = paper.price(target, 3) else panic("every shop has a guess")
    mark = if predicted == third[Int(target)] {
      "fits"
    } else {
      "missed, predicted {dollars(predicted)}"
    }

    expect working_of(tab, "{price_name(target, held)}: {mark}")[1..]
      == plain_working(paper, target, (round, shop) => {
        if revealed is some(market) { return some(prices_in(market, held, round)[Int(shop)]) }
        if round == 0 or held?.shop == shop { return paper.price(shop, round) }
        if round == 3 { some(third[Int(shop)]) } else { none }
      })
  }
}

fn expect_rehearsal(tab: BrowserTab, guesses: [Formula?], fix: Fix) {
  var imagined = Market { formulas: [Formula.steady(1); 9], opening: Prices { cents: [1; 9] } }
  for i, price in read_prices(tab.texts(css(".opening li"))) {
    imagined.opening.cents[i] = price
    imagined.formulas[i] = guesses[i] else panic("every shop has a guess")
  }

  rehearse(tab, fix.shop.title, "{fix.percent}", fix.watch.rivals()[0].title)
  highest = peak(imagined, fix)
  outcome = if highest <= 2000 { "hold" } else { "fail" }
  expect tab.has_text(css(".rehearsal"), "would {outcome}, with a peak of {dollars(highest)}.")
}

test "all that a theory shows follows from the guesses and the notebook" {
  set_time_limit(120s)
  (seed, name) = each((1, "2B-2"), (2, "HB-7"), (3, "4H-20"))
  puzzle = dealer.deal(cases.named(name) else panic("it's on the shelf"))
  var rng = random.new(seed)
  var guesses: List<Formula?> = List.filled(9, none)
  var pins: List<Pin?> = [none]
  tab = open_tab("/?case={name}")

  for turn, shop in rng.sample(Shop.all, 9) {
    formula = if rng.below(2) == 0 {
      puzzle.market.formula(shop)
    } else {
      wild_guess(shop, edit rng)
    }

    guess(tab, shop, formula)
    guesses[Int(shop)] = formula
    if turn % 2 == 0 {
      held = Pin { shop: formula.rivals().last() else shop, price: pick(prices, edit rng) }
      pin(tab, held.shop.title, dollars(held.price))
      if not pins.has(held) { pins.push(held) }
    }

    expect_marks(tab, guesses, pins)
  }

  expect_rehearsal(tab, guesses, puzzle.fix)
  rows = [0, pins.size - 1]
  for row in rows { expect_workings(tab, guesses, row, pins[row], none) }

  // None of that has changed anything real.
  expect read_prices(tab.texts(css("tbody .tag")))
    == pins.flat_map(held => third_round(puzzle.market, held))
  expect progress(tab)[2] == (pins.size - 1).with_noun("pin", "pins")

  give_up(tab)
  for row in rows { expect_workings(tab, guesses, row, pins[row], puzzle.market) }
}
