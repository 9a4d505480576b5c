// Which predicted prices another one came from.
import ./formula { Prices }
import ./market { Pin }
import ./prediction { Forecast, comes_next, needs, predict }
import ./shop { Shop }
import ./theory { Theory }

// One round of a working: its forecast, and the shops whose prices in it were needed.
pub data Stage { forecast: Forecast, shops: List<Shop> }

// Gives the working of a shop's price in round 3, with a stage for each round from the opening.
pub fn work_out(theory: Theory, opening: Prices, pin: Pin?, shop: Shop) -> [Stage; 4] {
  claim every round in 0..=3 {
    result[round].forecast == predict(theory, opening, pin)[round]
  }

  claim result[3].shops == [shop]
  claim every round in 1..=3 { leads_to(theory, pin, result[round - 1], result[round]) }

  // A known price's working has no gaps.
  claim if result[3].forecast.at(shop) is not none {
    every round in 0..=3 { is_all_known(result[round]) }
  }

  forecasts = predict(theory, opening, pin)
  third = Stage { forecast: forecasts[3], shops: [shop] }
  second = stage_before(theory, pin, forecasts[2], third)
  first = stage_before(theory, pin, forecasts[1], second)
  [stage_before(theory, pin, forecasts[0], first), first, second, third]
}

fn stage_before(theory: Theory, pin: Pin?, forecast: Forecast, later: Stage) -> Stage {
  claim result.forecast == forecast and leads_to(theory, pin, result, later)
  claim if comes_next(theory, pin, forecast, later.forecast) and is_all_known(later) {
    is_all_known(result)
  }

  shops = Shop.all.filter(rival => later.shops.any(shop => {
    pin?.shop != shop
      and theory.formula(shop) is some(formula)
      and needs(formula, forecast).has(rival)
  }))

  Stage { forecast, shops }
}

// A stage has just the shops that the next one's guesses need. A pinned price needs none.
spec fn leads_to(theory: Theory, pin: Pin?, earlier: Stage, later: Stage) -> Bool {
  every rival: Shop {
    earlier.shops.has(rival) == any shop in later.shops {
      pin?.shop != shop
        and theory.formula(shop) is some(formula)
        and needs(formula, earlier.forecast).has(rival)
    }
  }
}

spec fn is_all_known(stage: Stage) -> Bool {
  every shop in stage.shops { stage.forecast.at(shop) is not none }
}
