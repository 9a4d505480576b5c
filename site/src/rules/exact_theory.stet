// What a player whose guesses are exact can rely on. This file has only proofs.
import ./accuracy { judge }
import ./fault { find_fault }
import ./formula { Prices }
import ./market { Market, Pin }
import ./observation { observe }
import ./prediction { Forecast, Row, comes_next, needs, predict }
import ./rehearsal { Rehearsal, imagine, rehearse }
import ./repair { Fix, holds, scored_peak, trial }
import ./shop { Shop }
import ./theory { Theory }
import ./working { work_out }

// Every guess that has been written is one that the verdict would call exact.
spec fn is_exact(theory: Theory, market: Market) -> Bool {
  every shop: Shop {
    if theory.formula(shop) is some(guess) { judge(guess, market.formula(shop)) == :exact }
  }
}

spec fn is_complete(theory: Theory) -> Bool {
  every shop: Shop { theory.formula(shop) is not none }
}

pub proof fn exact_guesses_never_miss(theory: Theory, market: Market, pin: Pin?, shop: Shop) {
  require is_exact(theory, market)

  spec mark = Row(theory, market.opening, pin, market.experiment(pin)).mark(shop)
  claim mark is not :missed(_)
  claim if is_complete(theory) and pin?.shop != shop { mark == :fit }

  forecasts = predict(theory, market.opening, pin)
  real = market.experiment_rounds(pin)
  stays_true(theory, market, pin, forecasts[0], forecasts[1], real[0])
  stays_true(theory, market, pin, forecasts[1], forecasts[2], real[1])
  stays_true(theory, market, pin, forecasts[2], forecasts[3], real[2])
}

// Each price is the real one, or else is unknown for want of a guess.
spec fn is_true(theory: Theory, forecast: Forecast, real: Prices) -> Bool {
  every shop: Shop {
    forecast.at(shop) == real.at(shop) or (forecast.at(shop) is none and not is_complete(theory))
  }
}

proof fn stays_true(
  theory: Theory,
  market: Market,
  pin: Pin?,
  previous: Forecast,
  next: Forecast,
  real: Prices,
) {
  require is_exact(theory, market) and comes_next(theory, pin, previous, next)
  require is_true(theory, previous, real)
  claim is_true(theory, next, market.pinned_round(real, pin))
}

pub proof fn exact_rehearsal_is_the_trial(theory: Theory, market: Market, fix: Fix) {
  require is_exact(theory, market) and is_complete(theory)
  claim rehearse(theory, market.opening, fix)
    == Rehearsal { peak: scored_peak(market, fix), would_hold: holds(market, fix) }

  if imagine(theory, market.opening) is some(imagined) { trials_agree(imagined, market, fix, 100) }
}

proof fn trials_agree(imagined: Market, real: Market, fix: Fix, last: Int) {
  require imagined.opening == real.opening and 0 <= last <= 100
  require every shop: Shop { judge(imagined.formula(shop), real.formula(shop)) == :exact }
  claim every round in 0..=last { trial(imagined, fix)[round] == trial(real, fix)[round] }

  if last > 0 { trials_agree(imagined, real, fix, last - 1) }
}

// A shop that a working names isn't pinned and has a guess, which isn't exact. That holds whatever
// the other guesses are, and whether or not the case has closed.
pub proof fn exact_guess_is_never_blamed(
  theory: Theory,
  market: Market,
  pin: Pin?,
  is_closed: Bool,
  target: Shop,
  blamed: Shop,
) {
  spec stages = work_out(theory, market.opening, pin, target)

  require stages[3].forecast.at(target) is not none
  require find_fault(stages, observe(market, pin, is_closed)) is :first_at(_, shops)
    and shops.has(blamed)

  claim pin?.shop != blamed
  claim theory.formula(blamed) is some(guess) and judge(guess, market.formula(blamed)) != :exact

  real = market.experiment_rounds(pin)
  if find_fault(stages, observe(market, pin, is_closed)) is :first_at(round, _) {
    (predicted, price) = (stages[round].forecast.at(blamed), real[round].at(blamed))
    prove stages[round].shops.has(blamed) and predicted is not none and predicted != price

    // The opening always agrees, so there's a round before the one that's named.
    prove round > 0
    earlier = stages[round - 1]

    // Every line in that round agrees, so the blamed shop's guess was given the real prices.
    prove every rival in earlier.shops { earlier.forecast.at(rival) == real[round - 1].at(rival) }
    prove pin?.shop != blamed
    prove if theory.formula(blamed) is some(guess) {
      every rival in needs(guess, earlier.forecast) { earlier.shops.has(rival) }
    }

    wrong_step_has_a_wrong_guess(
      theory,
      market,
      pin,
      earlier.forecast,
      stages[round].forecast,
      real[round - 1],
      blamed,
    )
  }
}

proof fn wrong_step_has_a_wrong_guess(
  theory: Theory,
  market: Market,
  pin: Pin?,
  previous: Forecast,
  next: Forecast,
  real: Prices,
  shop: Shop,
) {
  require comes_next(theory, pin, previous, next) and pin?.shop != shop
  require next.at(shop) is some(price) and price != market.pinned_round(real, pin).at(shop)
  require if theory.formula(shop) is some(guess) {
    every rival in needs(guess, previous) { previous.at(rival) == real.at(rival) }
  }

  claim theory.formula(shop) is some(guess) and judge(guess, market.formula(shop)) != :exact
}
