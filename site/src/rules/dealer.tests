import ./cases { all_cases, first_case }
import ./market { Pin }
import ./money { lowest_price, million_dollars }
import ./repair { Fix, find_fix, holds }

fn fixable_shops(market: Market) -> List<Shop> {
  Shop.all.filter(shop => find_fix(market, shop) is not none)
}

test "every case is dealt, and no two are alike" {
  expect Set.of(all_cases().map(case => deal(case).market.links())).size == 60
}

test "the shops that can be fixed are those on every runaway loop" {
  case = each(all_cases())
  market = deal(case).market
  loops = runaway_loops(market)
  expect fixable_shops(market) == Shop.all.filter(shop => loops.all(found => found.shops.has(shop)))
  if case.grade == :hard { expect fixable_shops(market).size == 1 }
}

test "every case has a tripwire, which no everyday price trips" {
  market = deal(each(all_cases())).market
  expect market.formulas.any(formula => match formula {
    :bot(_, :spike(_, _, above)) => above > ceiling
    :bot(_, :crash(_, _, below)) => below < 100
    else => false
  })
}

test "every case has an arrow that makes no difference at any everyday pin" {
  market = deal(each(all_cases())).market
  everyday_pins = Shop.all.flat_map(shop => [100, 250, 500, 2000].map(price => Pin { shop, price }))
  expect Shop.all.any(shop => match market.formula(shop) {
    :bot(percent, :spike(usual, _, _)) | :bot(percent, :crash(usual, _, _)) => {
      plain = market.with_formula(shop, :bot(percent, :one(usual)))
      everyday_pins.all(pin => plain.experiment(pin) == market.experiment(pin))
    }
    else => false
  })
}

// This is what the player sees, so it doesn't rely on `exposes`.
test "every arrow's watcher is marked as moved when its rival is pinned at an extreme" {
  market = deal(each(all_cases())).market
  for link in market.links() {
    usual = market.experiment(none).at(link.watcher)
    high = market.experiment(Pin { shop: link.rival, price: million_dollars }).at(link.watcher)
    low = market.experiment(Pin { shop: link.rival, price: lowest_price }).at(link.watcher)
    expect (high > usual and high % 1_000_000 == 0) or (low < usual and low <= 2)
  }
}

test "no case calms down if its formulas are left as they are" {
  market = deal(each(all_cases())).market
  for shop in Shop.all {
    if market.formula(shop) is :bot(percent, watch) {
      expect not holds(market, Fix { shop, percent, watch })
    }
  }
}

const extreme_pins = Shop.all.flat_map(shop => {
  [Pin { shop, price: million_dollars }, Pin { shop, price: lowest_price }]
})

fn every_watch(shop: Shop) -> List<Watch> {
  var watches = List<Watch>()
  for a in shop.others() {
    watches.push(:one(a))
    for b in shop.others().filter(other => other != a) {
      watches.extend([:cheaper(a, b), :dearer(a, b), :spike(a, b, 100_000), :crash(a, b, 25)])
    }
  }

  watches
}

// No evidence can rule out an extra arrow that never has an effect, so the page says how many
// arrows there are.
test "no bot could leave the same evidence without watching each of its true rivals" {
  for case in all_cases() {
    market = deal(case).market
    for shop in Shop.all {
      :bot(percent, _) = market.formula(shop) else continue
      for watch in every_watch(shop) {
        var other = copy market
        set_bot(edit other, shop, percent, watch)
        if extreme_pins.all(pin => other.experiment(pin) == market.experiment(pin)) {
          expect market.formula(shop).rivals().all(rival => watch.rivals().has(rival))
        }
      }
    }
  }
}

// Saved notes and shared links name a case, so they'd be wrong if its market ever changed.
test "the cases stay as they were first dealt" {
  expect deal(first_case).market.formulas.map(formula => formula.in_words()) == [
    "133% of Gumbo",
    "133% of Folio, or of Cedar while that's over $25,000",
    "83% of the cheaper of Doodle and Gumbo",
    "always $2.09",
    "133% of Inky",
    "159% of Acme",
    "99% of Folio",
    "121% of Blotto",
    "87% of Folio",
  ]
  expect all_cases().sum(case => history(deal(case).market)[today].cents.sum()) == 371898975718
}

// Each line has all that a case means: every shop's opening price and formula, the fix that's shown
// to a player who gives up, and the allowance of pins, as "par". If the test fails, mend the code,
// and leave this record as it is. It has a notation of its own, so that rewording the page doesn't
// touch it.
const first_dealt: [u8] = embed "first_dealt.txt"

fn initial(shop: Shop) -> Str { shop.title[..1] }

fn notation(formula: Formula) -> Text {
  match formula {
    :steady(price) => "steady({price})"
    :bot(percent, :one(a)) => "{percent}% {initial(a)}"
    :bot(percent, :cheaper(a, b)) => "{percent}% cheaper({initial(a)},{initial(b)})"
    :bot(percent, :dearer(a, b)) => "{percent}% dearer({initial(a)},{initial(b)})"
    :bot(percent, :spike(a, b, above)) => "{percent}% spike({initial(a)},{initial(b)}>{above})"
    :bot(percent, :crash(a, b, below)) => "{percent}% crash({initial(a)},{initial(b)}<{below})"
  }
}

fn record(case: Case) -> Text {
  puzzle = deal(case)
  shops = Shop.all.map(shop => {
    "{initial(shop)} {puzzle.market.opening.at(shop)} {notation(puzzle.market.formula(shop))}"
  })

  fix = "fix {initial(puzzle.fix.shop)} {notation(puzzle.fix.formula())}"
  "{case.name()} | {shops.join(" | ")} | {fix} | par {puzzle.allowance()}"
}

test "every case has the prices, formulas, fix and allowance that it was first dealt with" {
  lines = first_dealt.utf8_lossy().lines()
  expect lines.size == all_cases().size
  for i, case in all_cases() { expect record(case) == lines[i] }
}

// The guide tells players to count the zeros.
test "a shop lands on a multiple of $10,000 only if it directly watches the million-dollar pin" {
  market = deal(each(all_cases())).market
  for pinned in Shop.all {
    prices = market.experiment(Pin { shop: pinned, price: million_dollars })
    for shop in pinned.others().filter(other => prices.at(other) % 1_000_000 == 0) {
      expect market.formula(shop).rivals().has(pinned)
    }
  }
}
