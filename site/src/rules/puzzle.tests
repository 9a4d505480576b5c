import ./samples { sample }

test "the sample is kept, with a fix and an allowance" {
  puzzle = keep(sample) else panic("it should be kept")
  expect puzzle.fix.shop == :acme

  // Acme, Etch and Folio each have a watcher that only a low pin shows.
  expect puzzle.allowance() == 9 + 3 + 4
}

test "a market that doesn't reach a million is thrown away" {
  expect keep(sample.with_formula(:acme, :bot(150, :one(:cedar)))) is none
}

test "a market that needs two fixes is thrown away" {
  market = sample.with_formula(:doodle, :bot(120, :one(:etch))).with_formula(:inky, :steady(99))
  expect runs_away(market) and is_fair(market)
  expect keep(market) is none
}

test "a market with an arrow that neither extreme exposes is thrown away" {
  market = sample.with_formula(:hexa, :bot(100, :spike(:folio, :blotto, 500 * million_dollars)))
  expect runs_away(market) and find_fix(market, :acme) is not none
  expect keep(market) is none
}
