import ./samples { sample }

fn matching(shop: Shop, rival: Shop) -> Fix { Fix { shop, percent: 100, watch: :one(rival) } }

test "left alone, the sample doubles twenty times by today" {
  expect history(sample)[today].at(:cedar) == 220 * 2.pow(20)
}

test "a fix changes nothing until tomorrow" {
  rounds = trial(sample, matching(:acme, :folio))
  expect rounds[..=today] == history(sample)
  expect rounds[today + 1].at(:acme) == 150
}

test "cutting the loop holds, and changing a shop that only follows it doesn't" {
  expect holds(sample, matching(:acme, :folio))
  expect not holds(sample, matching(:doodle, :folio))
}

test "stopping the climb isn't enough, since prices have to come down" {
  expect not holds(sample, matching(:acme, :cedar))
  expect scored_peak(sample, matching(:acme, :cedar)) == 220 * 2.pow(20)
}

test "prices that come down only after scoring has begun don't count" {
  slow = Fix { shop: :acme, percent: 50, watch: :one(:blotto) }
  expect trial(sample, slow)[last_round].highest() <= ceiling
  expect not holds(sample, slow)
}

test "the peak counts the first scored round, and not the one before it" {
  slow = Fix { shop: :acme, percent: 50, watch: :one(:blotto) }
  expect trial(sample, slow)[70..=72].map(prices => prices.highest())
    == [25_952_256, 13_624_934, 12_976_128]
  expect scored_peak(sample, slow) == 13_624_934
}

test "the peak counts the last round" {
  creeping = Fix { shop: :acme, percent: 110, watch: :one(:cedar) }
  rounds = trial(sample, creeping)
  expect rounds[..100].all(prices => prices.highest() < rounds[100].at(:acme))
  expect scored_peak(sample, creeping) == rounds[100].at(:acme)
}

test "a price may touch the ceiling, but not pass it" {
  var market = sample
  market.formulas[Int(Shop.inky)] = :steady(ceiling)
  expect holds(market, matching(:acme, :folio))
  market.formulas[Int(Shop.inky)] = :steady(ceiling + 1)
  expect not holds(market, matching(:acme, :folio))
}

test "a fix holds just when its scored peak is within the ceiling" (fix: Fix) {
  expect holds(sample, fix) == (scored_peak(sample, fix) <= ceiling)
}

test "only the shops on the loop can be fixed" {
  expect Shop.all.filter(shop => find_fix(sample, shop) is not none) == [:acme, :blotto, :cedar]
}
