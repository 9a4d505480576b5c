import ./samples { sample }

fn sample_with(shop: Shop, formula: Formula) -> Market {
  var market = sample
  market.formulas[Int(shop)] = formula
  market
}

test "the sample is kept, with a fix and a par" {
  puzzle = keep(sample) else panic("it should be kept")
  expect puzzle.fix.shop == :acme

  // Acme, Etch and Folio each have a watcher that only a low pin shows.
  expect puzzle.par() == 9 + 3 + 4
}

test "a market that doesn't reach a million is thrown away" {
  expect keep(sample_with(:acme, :bot(150, :one(:cedar)))) is none
}

test "a market that needs two fixes is thrown away" {
  var market = sample_with(:doodle, :bot(120, :one(:etch)))
  market.formulas[Int(Shop.etch)] = :bot(120, :one(:doodle))
  expect runs_away(market) and is_fair(market)
  expect keep(market) is none
}

test "a market with an arrow that neither extreme exposes is thrown away" {
  market = sample_with(:hexa, :bot(100, :spike(:folio, :blotto, 500 * million_dollars)))
  expect runs_away(market) and find_fix(market, :acme) is not none
  expect keep(market) is none
}

test "a link is exposed at one extreme and not the other" {
  link = Link { watcher: :gumbo, rival: :acme }
  expect exposes(sample, link, lowest_price)
  expect not exposes(sample, link, million_dollars)
}

test "moving with a pin at second hand isn't being exposed" {
  expect sample.experiment(Pin { shop: :acme, price: 5000 }).at(:cedar) == 5000
  expect not exposes(sample, Link { watcher: :cedar, rival: :acme }, 5000)
}
