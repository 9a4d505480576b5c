// The rules of a market, written plainly from README.md for the page to be compared with. It takes
// a market's data, and shares no arithmetic with the game.
import ./rules/formula { Formula }
import ./rules/market { Market, Pin }
import ./rules/repair { Fix }

fn charge(formula: Formula, previous: [Int]) -> Int {
  match formula {
    :steady(price) => price
    :bot(percent, watch) => {
      copied = match watch {
        :one(a) => previous[Int(a)]
        :cheaper(a, b) => min(previous[Int(a)], previous[Int(b)])
        :dearer(a, b) => max(previous[Int(a)], previous[Int(b)])
        :spike(a, b, above) => previous[Int(if previous[Int(b)] > above { b } else { a })]
        :crash(a, b, below) => previous[Int(if previous[Int(b)] < below { b } else { a })]
      }

      hundredths = copied * percent
      rounded = if hundredths % 100 < 50 { hundredths / 100 } else { hundredths / 100 + 1 }
      min(rounded, 99_999_999_999)
    }
  }
}

fn opening(market: Market) -> List<Int> { List.filled_by(9, i => Int(market.opening.cents[i])) }

pub fn third_round(market: Market, pin: Pin?) -> List<Int> { prices_in(market, pin, 3) }

pub fn prices_in(market: Market, pin: Pin?, last_round: Int) -> List<Int> {
  var prices = opening(market)
  for round in 0..=last_round {
    if round > 0 {
      prices = market.formulas.map(formula => charge(formula, prices))
    }

    if pin is some(held) { prices[Int(held.shop)] = held.price }
  }

  prices
}

// Gives the prices in rounds 0 to 100.
pub fn rounds_with(market: Market, fix: Fix) -> List<List<Int>> {
  var formulas = copy market.formulas, rounds: List<List<Int>> = [opening(market)]
  for round in 1..=100 {
    if round == 61 { formulas[Int(fix.shop)] = :bot(fix.percent, fix.watch) }
    rounds.push(formulas.map(formula => charge(formula, rounds[round - 1])))
  }

  rounds
}

pub fn peak(market: Market, fix: Fix) -> Int {
  var highest = 0
  for prices in rounds_with(market, fix)[71..=100] {
    for price in prices { highest = max(highest, price) }
  }

  highest
}
