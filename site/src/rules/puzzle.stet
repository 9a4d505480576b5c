// What a market has to be like to be kept as a puzzle.
import ./evidence { exposes, is_fair }
import ./market { Market }
import ./money { million_dollars }
import ./repair { Fix, ceiling, find_fix, history, holds, today }
import ./shop { Shop, shop_count }

// Only `keep` can make one of these. `fix` is a repair that's known to work.
pub type Puzzle { pub readonly market: Market, pub readonly fix: Fix }
  claim holds(@market, @fix)
  claim @fix.percent == 100 and @fix.watch is :one(_)  // So a player can put it in the form.
  claim runs_away(@market)
  claim is_fair(@market)

pub fn keep(market: Market) -> Puzzle? {
  claim if result is some(puzzle) { puzzle.market == market }

  // No good market is thrown away.
  spec can_be_fixed = any shop: Shop { find_fix(market, shop) is not none }
  claim (result is not none) == (runs_away(market) and is_fair(market) and can_be_fixed)

  if not runs_away(market) or not is_fair(market) { return none }
  for shop in Shop.all {
    if find_fix(market, shop) is some(fix) { return Puzzle { market, fix } }
  }

  none
}

// The pencil opens on earth, and today it's in the millions, with room left on the listing form.
fn runs_away(market: Market) -> Bool {
  spec opens_low = market.opening.highest() <= 2000
  claim result == (opens_low and 100_000_000 <= history(market)[60].highest() < 10_000_000_000)

  peak = history(market)[today].highest()
  market.opening.highest() <= ceiling and million_dollars <= peak < 100 * million_dollars
}

// The star for thrift allows a high pin for each shop, a low one for each shop that needs it, and
// four to waste.
pub fn Puzzle.allowance(self) -> Int {
  spec pinned_low = Shop.all.filter(shop => needs_low_pin(@market, shop))
  claim result == 9 + pinned_low.size + 4

  // Those pins show every arrow, though a player isn't told which shops need the low ones.
  claim every link in @market.links() {
    exposes(@market, link, 100_000_000)
      or (pinned_low.has(link.rival) and exposes(@market, link, 1))
  }

  shop_count + Shop.all.count(shop => needs_low_pin(@market, shop)) + 4
}

fn needs_low_pin(market: Market, shop: Shop) -> Bool {
  claim result
    == not every link in market.links() { link.rival != shop or exposes(market, link, 100_000_000) }

  market.links().any(link => link.rival == shop and not exposes(market, link, million_dollars))
}
