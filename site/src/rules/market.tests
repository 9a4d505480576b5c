import ./samples { sample }

test "every shop reprices from the previous round, whatever their order" {
  expect sample.next_round(sample.opening).cents == [440, 200, 210, 198, 253, 150, 135, 150, 150]
}

test "with no pin, an experiment is the market's third round" {
  expect sample.experiment(none).cents == [400, 420, 440, 180, 208, 150, 135, 150, 150]
  expect sample.experiment(none) == sample.run(sample.opening, 3)[3]
}

test "a pin reaches three arrows away, and no further" {
  result = sample.experiment(Pin { shop: :acme, price: 10_000 })
  expect result.cents == [10_000, 10_000, 10_000, 9000, 208, 150, 135, 150, 150]
}

test "some links show only at extreme prices" {
  expect sample.experiment(Pin { shop: :blotto, price: 100_000 }).at(:hexa) == 150
  expect sample.experiment(Pin { shop: :blotto, price: 100_001 }).at(:hexa) == 100_001
  expect sample.experiment(Pin { shop: :etch, price: 25 }).at(:inky) == 150
  expect sample.experiment(Pin { shop: :etch, price: 24 }).at(:inky) == 24
}

test "pinning a shop is the same as making it steady from the start" (market: Market, pin: Pin) {
  var frozen = market
  frozen.formulas[Int(pin.shop)] = :steady(pin.price)
  frozen.opening.cents[Int(pin.shop)] = pin.price
  expect market.experiment(pin) == frozen.run(frozen.opening, 3)[3]
}

test "a market's links are the rivals in its formulas" {
  expect sample.links().map(link => "{link.watcher.title[..1]}{link.rival.title[..1]}").join(" ")
    == "AC BA CB DC ED GA GF HB HF IE IF"
}
