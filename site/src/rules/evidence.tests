import ./samples { sample }

test "a link is exposed at one extreme and not the other" {
  link = Link { watcher: :gumbo, rival: :acme }
  expect exposes(sample, link, lowest_price)
  expect not exposes(sample, link, million_dollars)
}

test "moving with a pin at second hand isn't being exposed" {
  expect sample.experiment(Pin { shop: :acme, price: 5000 }).at(:cedar) == 5000
  expect not exposes(sample, Link { watcher: :cedar, rival: :acme }, 5000)
}

test "a market is unfair if a player couldn't tell which of two rivals is watched" {
  expect is_fair(sample)

  // Inky reacts only to a crash, and Doodle and Etch watch each other, so they crash together.
  market = sample.with_formula(:doodle, :bot(90, :one(:etch)))
  expect has_look_alike(market, :inky)
  expect not is_fair(market)
}

test "an arrow that isn't there is never exposed, even if the price arrives at second hand" {
  // Hexa copies Blotto, which copies Acme, and both charge 100%.
  expect sample.experiment(Pin { shop: :acme, price: million_dollars }).at(:hexa) == million_dollars
  expect not exposes(sample, Link { watcher: :hexa, rival: :acme }, million_dollars)
}
