// What a market has to be like to be kept as a puzzle.
import ./formula { Formula }
import ./market { Market, Pin }
import ./money { Cents, lowest_price, million_dollars, percent_of }
import ./repair { Fix, ceiling, find_fix, history, holds, today }
import ./shop { Link, Shop, shop_count }

// Only `keep` can make one of these. `fix` is a repair that's known to work.
pub type Puzzle { pub readonly market: Market, pub readonly fix: Fix }
  claim holds(@market, @fix)
  claim runs_away(@market)
  claim is_fair(@market)

pub fn keep(market: Market) -> Puzzle? {
  claim if result is some(puzzle) { puzzle.market == market }

  if not runs_away(market) or not is_fair(market) { return none }
  for shop in Shop.all {
    if find_fix(market, shop) is some(fix) { return Puzzle { market, fix } }
  }

  none
}

// The pencil opens on earth, and today it's in the millions, with room left on the listing form.
fn runs_away(market: Market) -> Bool {
  claim if result { market.opening.highest() <= ceiling }
  claim if result { history(market)[today].highest() >= million_dollars }

  peak = history(market)[today].highest()
  market.opening.highest() <= ceiling and million_dollars <= peak < 100 * million_dollars
}

// Every arrow can be found, by pinning the shop that it points to at one extreme or the other.
fn is_fair(market: Market) -> Bool {
  market.links().all(link => {
    exposes(market, link, million_dollars) or exposes(market, link, lowest_price)
  })
}

// A pin exposes a link if the watcher lands on its own percentage of the pinned price, and would
// have landed somewhere else without that link.
pub fn exposes(market: Market, link: Link, price: Cents) -> Bool {
  :bot(percent, _) = market.formula(link.watcher) else return false
  pin = Pin { shop: link.rival, price }
  seen = market.experiment(pin).at(link.watcher)
  seen == percent_of(percent, price)
    and seen != without(market, link).experiment(pin).at(link.watcher)
}

fn without(market: Market, link: Link) -> Market {
  formula = market.formula(link.watcher)
  other = formula.rivals().first_where(rival => rival != link.rival)
  var cut = market
  cut.formulas[Int(link.watcher)] = match (formula, other) {
    (:bot(percent, _), some(rival)) => Formula.bot(percent, :one(rival))
    else => Formula.steady(market.opening.at(link.watcher))
  }

  cut
}

// Par allows a high pin for each shop, a low one for each shop that needs it, and four to waste.
pub fn Puzzle.par(self) -> Int {
  low = @market.links().filter(link => not exposes(@market, link, million_dollars))
  shop_count + Set.of(low.map(link => link.rival)).size + 4
}
