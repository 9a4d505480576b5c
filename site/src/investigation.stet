// The state of one case on the screen, and what the player can do to it.
import ./reading { Reading, compare }
import ./rules/casefile { Casefile }
import ./rules/cases { Case }
import ./rules/dealer
import ./rules/loops
import ./rules/market { Pin }
import ./rules/repair
import ./rules/shop { Link, Shop }

pub helper investigation(case: Case) {
  pub live puzzle = dealer.deal(case)
  pub var file = Casefile()
  pub live drawn_loops = loops.find_loops(@file.arrows)

  // This is the shop that the next pin or fix is for.
  pub var selected = Shop.acme

  // The experiment that's on the map, and the market that it's compared with.
  pub var shown_pin: Pin? = none
  live shown_prices = @puzzle.market.experiment(@shown_pin)
  pub live unpinned_prices = @puzzle.market.experiment(none)

  // While the chart is playing, `playhead` is the round that it has reached.
  var playhead: Int? = 0
  live rounds = repair.history(@puzzle.market)
  pub live played = @rounds[..=min(@playhead else repair.last_round, @rounds.size - 1)].list()

  pub fn reading(shop: Shop) -> Reading {
    compare(shop, @shown_pin, @shown_prices, @unpinned_prices)
  }

  pub fn select(shop: Shop) { @selected = shop }

  pub fn run_experiment(pin: Pin) {
    @file.add_pin(pin)
    @shown_pin = pin
  }

  pub fn toggle_arrow(arrow: Link) { @file.toggle_arrow(arrow) }

  action play(from: Int, pace: Duration) {
    restart if running

    if not Window.matches_media("(prefers-reduced-motion: reduce)") {
      for round in from..@rounds.size {
        @playhead = round
        await sleep(pace)
      }
    }

    @playhead = none
  }

  task launch { play(0, 40ms) }
}
