// What a market has to be like to be kept as a puzzle.
import ./evidence { exposes, is_fair }
import ./market { Market }
import ./money { million_dollars }
import ./repair { Fix, ceiling, find_fix, history, holds, today }
import ./shop { Shop, shop_count }

// Only `keep` can make one of these. `fix` is a repair that's known to work.
pub type Puzzle { pub readonly market: Market, pub readonly fix: Fix }
  claim holds(@market, @fix)
  claim runs_away(@market)
  claim is_fair(@market)

pub fn keep(market: Market) -> Puzzle? {
  claim if result is some(puzzle) { puzzle.market == market }

  if not runs_away(market) or not is_fair(market) { return none }
  for shop in Shop.all {
    if find_fix(market, shop) is some(fix) { return Puzzle { market, fix } }
  }

  none
}

// The pencil opens on earth, and today it's in the millions, with room left on the listing form.
fn runs_away(market: Market) -> Bool {
  claim if result { market.opening.highest() <= ceiling }
  claim if result { history(market)[today].highest() >= million_dollars }

  peak = history(market)[today].highest()
  market.opening.highest() <= ceiling and million_dollars <= peak < 100 * million_dollars
}

// Par allows a high pin for each shop, a low one for each shop that needs it, and four to waste.
pub fn Puzzle.par(self) -> Int {
  low = @market.links().filter(link => not exposes(@market, link, million_dollars))
  shop_count + Set.of(low.map(link => link.rival)).size + 4
}
