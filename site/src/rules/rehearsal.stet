// Trying a fix on the player's theory. No code here is given a market, so it has no secret to give
// away.
import ./formula { Formula, Prices }
import ./market { Market }
import ./money { Cents }
import ./repair { Fix, holds, scored_peak }
import ./shop { Shop, shop_count }
import ./theory { Theory }

pub data Rehearsal { peak: Cents, would_hold: Bool }

// Gives none until every shop has a guess.
pub fn rehearse(theory: Theory, opening: Prices, fix: Fix) -> Rehearsal? {
  claim (result is not none) == every shop: Shop { theory.formula(shop) is not none }
  claim if imagine(theory, opening) is some(market) {
    result == Rehearsal { peak: scored_peak(market, fix), would_hold: holds(market, fix) }
  }

  imagined = try imagine(theory, opening)
  Rehearsal { peak: scored_peak(imagined, fix), would_hold: holds(imagined, fix) }
}

// Gives the market that has the guesses for its formulas.
pub fn imagine(theory: Theory, opening: Prices) -> Market? {
  claim (result is not none) == every shop: Shop { theory.formula(shop) is not none }
  claim if result is some(market) {
    market.opening == opening and every shop: Shop { theory.formula(shop) == market.formula(shop) }
  }

  var formulas = [Formula.steady(1); shop_count]
  for shop in Shop.all { formulas[Int(shop)] = try theory.formula(shop) }
  Market { formulas, opening }
}
