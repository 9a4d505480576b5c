// A market, how it moves from round to round, and the experiment of pinning one price.
import json { Json }
import ./formula { Formula, Prices, reads_only_its_rivals }
import ./money { Cents }
import ./shop { Link, Shop, all_links, shop_count }

pub data Market { formulas: [Formula; shop_count], opening: Prices }

// One shop, frozen at one price.
pub data Pin { shop: Shop, price: Cents }
pub Pin is Json

pub fn Market.formula(self, shop: Shop) -> Formula { @formulas[Int(shop)] }

pub fn Market.with_formula(self, changed: Shop, formula: Formula) -> Market {
  claim result.opening == @opening
  claim every shop: Shop {
    result.formula(shop) == if shop == changed { formula } else { @formula(shop) }
  }

  var market = self
  market.formulas[Int(changed)] = formula
  market
}

pub fn Market.links(self) -> List<Link> {
  claim every link: Link {
    result.has(link) == @formula(link.watcher).rivals().has(link.rival)
  }

  all_links().filter(link => @formula(link.watcher).rivals().has(link.rival))
}

// All shops update together, so none of them sees a price from the round that it's in.
pub fn Market.next_round(self, previous: Prices) -> Prices {
  claim every shop: Shop { result.at(shop) == @formula(shop).price(previous) }

  var next = previous
  for i in 0..shop_count { next.cents[i] = @formulas[i].price(previous) }
  next
}

// Gives the prices of each round, where the first is `start`.
pub fn Market.run(self, start: Prices, rounds: u8) -> List<Prices> {
  claim result.size == rounds + 1 and result[0] == start
  claim every round in 1..result.size { result[round] == @next_round(result[round - 1]) }

  var history: List<Prices> = [start]
  for round in 0..Int(rounds) { history.push(@next_round(history[round])) }
  history
}

// Gives the prices in each round of an experiment, from the opening to round 3. One shop is pinned
// throughout, or none is.
pub fn Market.experiment_rounds(self, pin: Pin?) -> [Prices; 4] {
  claim result[0] == pinned(@opening, pin) and result[3] == @experiment(pin)
  claim every round in 1..=3 { result[round] == @pinned_round(result[round - 1], pin) }

  start = pinned(@opening, pin)
  first = @pinned_round(start, pin)
  second = @pinned_round(first, pin)
  [start, first, second, @pinned_round(second, pin)]
}

// Gives the experiment's last round, which is the one in the notebook.
pub fn Market.experiment(self, pin: Pin?) -> Prices {
  spec start = pinned(@opening, pin)
  claim result == @pinned_round(@pinned_round(@pinned_round(start, pin), pin), pin)
  claim if pin is some(held) { result.at(held.shop) == held.price }

  @experiment_rounds(pin)[3]
}

pub fn Market.pinned_round(self, previous: Prices, pin: Pin?) -> Prices {
  claim every shop: Shop {
    pin?.shop == shop or result.at(shop) == @formula(shop).price(previous)
  }

  claim if pin is some(held) { result.at(held.shop) == held.price }

  pinned(@next_round(previous), pin)
}

pub fn pinned(take prices: Prices, pin: Pin?) -> Prices {
  claim every shop: Shop { pin?.shop == shop or result.at(shop) == prices.at(shop) }
  claim if pin is some(held) { result.at(held.shop) == held.price }

  var changed = prices
  if pin is some(held) { changed.cents[Int(held.shop)] = held.price }
  changed
}

// An experiment never misleads: a shop that's shown to have moved is at most three true arrows from
// the pin. So pinning a shop that nobody watches moves nobody else.
pub proof fn only_followers_move(market: Market, pin: Pin, shop: Shop) {
  claim if market.experiment(pin).at(shop) != market.experiment(none).at(shop) {
    follows(market, shop, pin.shop, 3)
  }

  // The difference starts at the pin, and spreads by one arrow in each round.
  (held, free) = (market.experiment_rounds(pin), market.experiment_rounds(none))
  spreads_one_arrow(market, pin, held[0], free[0], 0)
  spreads_one_arrow(market, pin, held[1], free[1], 1)
  spreads_one_arrow(market, pin, held[2], free[2], 2)
}

proof fn spreads_one_arrow(market: Market, pin: Pin, held: Prices, free: Prices, arrows: Int) {
  require arrows >= 0
  require every shop: Shop {
    held.at(shop) == free.at(shop) or follows(market, shop, pin.shop, arrows)
  }

  claim every shop: Shop {
    market.pinned_round(held, pin).at(shop) == market.pinned_round(free, none).at(shop)
      or follows(market, shop, pin.shop, arrows + 1)
  }

  // A shop that's further away has only rivals that haven't moved yet.
  prove every shop: Shop {
    follows(market, shop, pin.shop, arrows + 1)
      or market.formula(shop).price(held) == market.formula(shop).price(free)
  } by {
    if not follows(market, shop, pin.shop, arrows + 1) {
      reads_only_its_rivals(market.formula(shop), held, free)
    }
  }
}

// Whether at most that many arrows lead from the shop to the leader.
spec fn follows(market: Market, shop: Shop, leader: Shop, arrows: Int) -> Bool {
  if shop == leader { return true }
  if arrows <= 0 { return false }
  any rival in market.formula(shop).rivals() { follows(market, rival, leader, arrows - 1) }
}
