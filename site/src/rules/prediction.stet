// What a theory predicts for an experiment, and how that compares with the notebook. No code here
// is given a market, so it has no secret to give away.
import ./formula { Formula, Prices }
import ./market { Pin, pinned }
import ./money { Cents, percent_of }
import ./shop { Shop, shop_count }
import ./theory { Theory }

// One round's predicted prices. An unknown one keeps a stale figure, which `at` never gives out.
pub type Forecast { prices: Prices, is_known: [Bool; shop_count] }

pub fn Forecast.at(self, shop: Shop) -> Cents? {
  if @is_known[Int(shop)] { @prices.at(shop) } else { none }
}

// Gives the forecast of each round, from the opening to round 3.
pub fn predict(theory: Theory, opening: Prices, pin: Pin?) -> [Forecast; 4] {
  claim every shop: Shop {
    result[0].at(shop) == if pin?.shop == shop { pin?.price } else { some(opening.at(shop)) }
  }

  claim every round in 1..=3 { comes_next(theory, pin, result[round - 1], result[round]) }

  start = Forecast { prices: pinned(opening, pin), is_known: [true; shop_count] }
  first = next_forecast(theory, pin, start)
  second = next_forecast(theory, pin, first)
  [start, first, second, next_forecast(theory, pin, second)]
}

fn next_forecast(theory: Theory, pin: Pin?, previous: Forecast) -> Forecast {
  claim comes_next(theory, pin, previous, result)

  var next = previous
  for done, shop in Shop.all {
    invariant every other: Shop {
      Int(other) >= done or next.at(other) == next_price(theory, pin, previous, other)
    }

    price = next_price(theory, pin, previous, shop)
    next.is_known[Int(shop)] = price is not none
    if price is some(known) { next.prices.cents[Int(shop)] = known }
  }

  next
}

fn next_price(theory: Theory, pin: Pin?, previous: Forecast, shop: Shop) -> Cents? {
  claim result
    == if pin?.shop == shop { pin?.price } else { by_the_rules(theory.formula(shop), previous) }

  if pin?.shop == shop { return pin?.price }
  formula = try theory.formula(shop)
  if needs(formula, previous).any(rival => previous.at(rival) is none) { return none }
  formula.price(previous.prices)
}

// Gives the rivals whose previous prices a formula can't do without.
pub fn needs(formula: Formula, previous: Forecast) -> List<Shop> {
  claim every shop: Shop {
    result.has(shop) == match formula {
      :steady(_) => false
      :bot(_, :one(a)) => shop == a
      :bot(_, :cheaper(a, b) | :dearer(a, b)) => shop == a or shop == b
      :bot(_, :spike(a, b, above)) =>
        shop == b or (shop == a and (previous.at(b) else above) <= above)
      :bot(_, :crash(a, b, below)) =>
        shop == b or (shop == a and (previous.at(b) else below) >= below)
    }
  }

  match formula {
    :bot(_, :spike(_, other, above)) if previous.at(other) is some(price) and price > above => [
      other,
    ]
    :bot(_, :crash(_, other, below)) if previous.at(other) is some(price) and price < below => [
      other,
    ]
    else => formula.rivals()
  }
}

pub spec fn comes_next(theory: Theory, pin: Pin?, previous: Forecast, next: Forecast) -> Bool {
  every shop: Shop {
    next.at(shop)
      == if pin?.shop == shop { pin?.price } else { by_the_rules(theory.formula(shop), previous) }
  }
}

// This is the README's rule, in which each `try` is something that has to be known.
spec fn by_the_rules(guess: Formula?, previous: Forecast) -> Cents? {
  match try guess {
    :steady(price) => price
    :bot(percent, watch) => {
      copied = match watch {
        :one(a) => try previous.at(a)
        :cheaper(a, b) => min(try previous.at(a), try previous.at(b))
        :dearer(a, b) => max(try previous.at(a), try previous.at(b))
        :spike(a, b, above) => try previous.at(if (try previous.at(b)) > above { b } else { a })
        :crash(a, b, below) => try previous.at(if (try previous.at(b)) < below { b } else { a })
      }

      percent_of(percent, copied)
    }
  }
}

pub type Mark = pinned | unknown | fit | missed(predicted: Cents)

// One row of the notebook: an experiment's real prices in round 3, and the predicted ones.
pub data Row { pin: Pin?, real: Prices, predicted: Forecast }

pub fn Row.new(theory: Theory, opening: Prices, pin: Pin?, real: Prices) -> Row {
  Row { pin, real, predicted: predict(theory, opening, pin)[3] }
}

pub fn Row.mark(self, shop: Shop) -> Mark {
  spec is_free = @pin?.shop != shop
  claim (result == :pinned) == not is_free
  claim (result == :unknown) == (is_free and @predicted.at(shop) is none)
  claim (result == :fit) == (is_free and @predicted.at(shop) == @real.at(shop))
  claim if result is :missed(price) { price == @predicted.at(shop) and price != @real.at(shop) }

  if @pin?.shop == shop { return :pinned }
  price = @predicted.at(shop) else return :unknown
  if price == @real.at(shop) { :fit } else { :missed(price) }
}

pub data Totals { fit: Int, missed: Int, unknown: Int }

pub fn total(rows: [Row]) -> Totals {
  claim result.fit == rows.sum(row => Shop.all.count(shop => row.mark(shop) == :fit))
  claim result.missed == rows.sum(row => Shop.all.count(shop => row.mark(shop) is :missed(_)))
  claim result.unknown == rows.sum(row => Shop.all.count(shop => row.mark(shop) == :unknown))

  var totals = Totals { fit: 0, missed: 0, unknown: 0 }
  for row in rows {
    totals.fit += Shop.all.count(shop => row.mark(shop) == :fit)
    totals.missed += Shop.all.count(shop => row.mark(shop) is :missed(_))
    totals.unknown += Shop.all.count(shop => row.mark(shop) == :unknown)
  }

  totals
}
