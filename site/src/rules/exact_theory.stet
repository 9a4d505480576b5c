// What a player whose guesses are exact can rely on. This file has only proofs.
import ./accuracy { judge }
import ./formula { Prices }
import ./market { Market, Pin, pinned }
import ./prediction { Forecast, Row, comes_next, predict }
import ./rehearsal { Rehearsal, imagine, rehearse }
import ./repair { Fix, holds, scored_peak, trial }
import ./shop { Shop }
import ./theory { Theory }

// Every guess that has been written is one that the verdict would call exact.
spec fn is_exact(theory: Theory, market: Market) -> Bool {
  every shop: Shop {
    if theory.formula(shop) is some(guess) { judge(guess, market.formula(shop)) == :exact }
  }
}

spec fn is_complete(theory: Theory) -> Bool {
  every shop: Shop { theory.formula(shop) is not none }
}

pub proof fn exact_guesses_never_miss(theory: Theory, market: Market, pin: Pin?, shop: Shop) {
  require is_exact(theory, market)

  spec mark = Row(theory, market.opening, pin, market.experiment(pin)).mark(shop)
  claim mark is not :missed(_)
  claim if is_complete(theory) and pin?.shop != shop { mark == :fit }

  forecasts = predict(theory, market.opening, pin)
  start = pinned(market.opening, pin)
  first = market.pinned_round(start, pin)
  stays_true(theory, market, pin, forecasts[0], forecasts[1], start)
  stays_true(theory, market, pin, forecasts[1], forecasts[2], first)
  stays_true(theory, market, pin, forecasts[2], forecasts[3], market.pinned_round(first, pin))
}

// Each price is the real one, or else is unknown for want of a guess.
spec fn is_true(theory: Theory, forecast: Forecast, real: Prices) -> Bool {
  every shop: Shop {
    forecast.at(shop) == real.at(shop) or (forecast.at(shop) is none and not is_complete(theory))
  }
}

proof fn stays_true(
  theory: Theory,
  market: Market,
  pin: Pin?,
  previous: Forecast,
  next: Forecast,
  real: Prices,
) {
  require is_exact(theory, market) and comes_next(theory, pin, previous, next)
  require is_true(theory, previous, real)
  claim is_true(theory, next, market.pinned_round(real, pin))
}

pub proof fn exact_rehearsal_is_the_trial(theory: Theory, market: Market, fix: Fix) {
  require is_exact(theory, market) and is_complete(theory)
  claim rehearse(theory, market.opening, fix)
    == Rehearsal { peak: scored_peak(market, fix), would_hold: holds(market, fix) }

  if imagine(theory, market.opening) is some(imagined) { trials_agree(imagined, market, fix, 100) }
}

proof fn trials_agree(imagined: Market, real: Market, fix: Fix, last: Int) {
  require imagined.opening == real.opening and 0 <= last <= 100
  require every shop: Shop { judge(imagined.formula(shop), real.formula(shop)) == :exact }
  claim every round in 0..=last { trial(imagined, fix)[round] == trial(real, fix)[round] }

  if last > 0 { trials_agree(imagined, real, fix, last - 1) }
}
