// Changing one shop's formula, and judging whether that brought the pencil back to earth. The
// claims spell out the rules' own numbers, so that a slip in a constant can't change them too.
import json { Json }
import ./formula { Formula, Prices, Watch }
import ./market { Market }
import ./money { Cents, Percent }
import ./shop { Shop }

// The bots run wild until today. A fix then has ten rounds to work before it's scored.
pub const today = 60
pub const first_scored_round = 71
pub const last_round = 100

// This is "earth": no price may be above $20 in a scored round.
pub const ceiling = 2000

// No shop will give up its bot, so the new formula has to watch a rival.
pub data Fix { shop: Shop, percent: Percent, watch: Watch } where not watch.rivals().has(shop)
pub Fix is Json

pub fn Fix.formula(self) -> Formula { :bot(@percent, @watch) }

// Gives every round from the opening until today.
pub fn history(market: Market) -> List<Prices> {
  claim result.size == 61 and result[0] == market.opening
  claim every round in 1..=60 { result[round] == market.next_round(result[round - 1]) }

  market.run(market.opening, today)
}

// Gives every round from the opening to the last, with the fix in force from tomorrow.
pub fn trial(market: Market, fix: Fix) -> List<Prices> {
  claim result.size == 101 and result[0] == market.opening
  claim every round in 1..=100 {
    every shop: Shop {
      spec is_fixed = round >= 61 and shop == fix.shop
      spec formula = if is_fixed {
        Formula.bot(fix.percent, fix.watch)
      } else {
        market.formula(shop)
      }

      result[round].at(shop) == formula.price(result[round - 1])
    }
  }

  // No fix rewrites the climb that the player has watched.
  claim result[..=60] == history(market)

  past = history(market)
  future = market.with_formula(fix.shop, fix.formula()).run(past[today], last_round - today)
  past + future[1..]
}

pub fn holds(market: Market, fix: Fix) -> Bool {
  claim result == every round in 71..=100 {
    every shop: Shop { trial(market, fix)[round].at(shop) <= 2000 }
  }

  trial(market, fix)[first_scored_round..].all(prices => prices.highest() <= ceiling)
}

// Gives the highest price that any shop charges in the scored period.
pub fn scored_peak(market: Market, fix: Fix) -> Cents {
  claim every round in 71..=100 {
    every shop: Shop { trial(market, fix)[round].at(shop) <= result }
  }

  claim any round in 71..=100 {
    any shop: Shop { trial(market, fix)[round].at(shop) == result }
  }

  // The peak that a player is shown never contradicts the verdict.
  claim holds(market, fix) == (result <= 2000)

  scored = trial(market, fix)[first_scored_round..].map(prices => prices.highest())
  scored.max() else panic("some rounds are scored")
}

// Looks for the plainest fix that works at this shop, which is to match one rival.
pub fn find_fix(market: Market, shop: Shop) -> Fix? {
  claim if result is some(fix) { fix.shop == shop and holds(market, fix) }
  claim if result is some(fix) { fix.percent == 100 and fix.watch is :one(_) }
  claim (result is none) == every rival: Shop {
    rival == shop or not holds(market, Fix { shop, percent: 100, watch: :one(rival) })
  }

  for rival in Shop.all {
    if rival == shop { continue }
    fix = Fix { shop, percent: 100, watch: :one(rival) }
    if holds(market, fix) { return fix }
  }

  none
}
