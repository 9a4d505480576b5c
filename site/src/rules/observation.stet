// Which of an experiment's real prices a player may see. A working gets its real prices from here
// alone, so that it gives nothing away.
import ./money { Cents }
import ./market { Market, Pin }
import ./shop { Shop, shop_count }

// Each round's prices, from the opening to round 3. One that's hidden is none.
pub type Observation { rounds: [[Cents?; shop_count]; 4] }

pub type Round = Int where 0 <= it <= 3

pub fn Observation.at(self, round: Round, shop: Shop) -> Cents? { @rounds[round][Int(shop)] }

// Until the case closes, that's just what the notebook has: the opening, the pin and round 3.
pub fn observe(market: Market, pin: Pin?, is_closed: Bool) -> Observation {
  claim every round in 0..=3 {
    every shop: Shop {
      result.at(round, shop)
        == if is_closed or round == 0 or round == 3 or pin?.shop == shop {
          some(market.experiment_rounds(pin)[round].at(shop))
        } else {
          none
        }
    }
  }

  var seen = Observation { rounds: [[none; shop_count]; 4] }
  for round, prices in market.experiment_rounds(pin) {
    for shop in Shop.all {
      is_in_notebook = round == 0 or round == 3 or pin?.shop == shop
      if is_closed or is_in_notebook { seen.rounds[round][Int(shop)] = prices.at(shop) }
    }
  }

  seen
}

// While a case is open, two markets with the same notebook show the same prices.
pub proof fn gives_nothing_away(one: Market, another: Market, pin: Pin?, round: Round, shop: Shop) {
  require one.opening == another.opening and one.experiment(pin) == another.experiment(pin)
  claim observe(one, pin, false).at(round, shop) == observe(another, pin, false).at(round, shop)
}
