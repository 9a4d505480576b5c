import ../plain_theory { Paper }
import ./samples { sample }
import ./theory { Guess }

fn theory_of(guesses: [Guess]) -> Theory {
  var written = Theory()
  for guess in guesses { written.write(guess) }
  written
}

// Predicts Acme's price in round 3, when it has the only guess.
fn acme_alone(formula: Formula, shop: Shop, price: Cents) -> Cents? {
  guessed = theory_of([Guess { shop: :acme, formula }])
  predict(guessed, sample.opening, Pin { shop, price })[3].at(:acme)
}

test acme_alone {
  :bot(150, :one(:etch)), :etch, 101                      => 152
  :bot(150, :one(:etch)), :inky, 101                      => none
  :bot(200, :one(:etch)), :etch, 99_999_999_999           => 99_999_999_999
  :bot(150, :cheaper(:etch, :inky)), :etch, 1             => none
  :bot(150, :dearer(:etch, :inky)), :inky, 99_999_999_999 => none
  :bot(200, :spike(:etch, :inky, 500)), :inky, 501        => 1002
  :bot(200, :spike(:etch, :inky, 500)), :inky, 500        => none
  :bot(200, :spike(:etch, :inky, 500)), :etch, 100        => none
  :bot(200, :crash(:etch, :inky, 500)), :inky, 499        => 998
  :bot(200, :crash(:etch, :inky, 500)), :inky, 500        => none
  :bot(200, :crash(:etch, :inky, 500)), :etch, 100        => none
  :steady(7), :inky, 1                                    => 7
  :steady(7), :acme, 9                                    => 9
}

test "predictions agree with a plain model" (guesses: List<Guess>, opening: Prices, pin: Pin?) {
  guessed = theory_of(guesses)
  paper = Paper {
    guesses: Shop.all.map(shop => guessed.formula(shop)),
    opening: opening.cents.map(price => Int(price)),
    pin,
  }

  for round, forecast in predict(guessed, opening, pin) {
    for shop in Shop.all {
      expect forecast.at(shop).map(price => Int(price)) == paper.price(shop, round)
    }
  }
}

test "a price that's a cent out is missed, and a pinned one isn't counted" {
  guessed = theory_of([
    Guess { shop: :folio, formula: :steady(151) },
    Guess { shop: :blotto, formula: :bot(100, :one(:acme)) },
  ])

  pins: List<Pin?> = [none, Pin { shop: :acme, price: 5 }, Pin { shop: :folio, price: 151 }]
  rows = pins.map(pin => Row(guessed, sample.opening, pin, sample.experiment(pin)))
  expect rows.map(row => row.mark(:folio)) == [:missed(151), :missed(151), :pinned]
  expect rows.map(row => row.mark(:blotto)) == [:unknown, :fit, :unknown]
  expect total(rows) == Totals { fit: 1, missed: 2, unknown: 22 }
}
