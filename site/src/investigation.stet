// The state of one case on the screen, and what the player can do to it.
import widgets/toasts
import ./archive
import ./rules/casefile { Casefile }
import ./rules/cases { Case }
import ./rules/dealer
import ./rules/loops
import ./rules/market { Pin }
import ./rules/movement { Reading, compare }
import ./rules/observation { Observation }
import ./rules/prediction { Row }
import ./rules/repair { Fix }
import ./rules/shop { Link, Shop }
import ./rules/theory { Guess }

pub table Tool | title: Str {
  lab          | "Pin a price"
  workshop     | "Fix a formula"
  study        | "Test a theory"
}

// A fix whose trial is playing, and the file as it was until that was tried.
data Trial { fix: Fix, earlier_file: Casefile }

pub helper investigation(case: Case) {
  pub live puzzle = dealer.deal(case)
  pub live opening = @puzzle.market.opening

  // A fix is saved at once, but this tab keeps the earlier file until the trial has played. So
  // nothing that's drawn from the file can tell whether it holds.
  var trial: Trial? = none
  pub live file = @trial?.earlier_file else archive.file_of(case)
  pub live drawn_loops = loops.find_loops(@file.arrows)
  pub live guilty_loops = loops.runaway_loops(@puzzle.market)

  // These are the tool that's open, and the shop that it will be used on.
  pub var tool = Tool.lab
  pub var selected = Shop.acme

  // The experiment that's on the map, and the market that it's compared with. The chosen pin may
  // have left the file, if the case was started over.
  var chosen_pin: Pin? = @file.pins.last()
  pub live shown_pin = @file.pins.first_where(pin => pin == @chosen_pin)
  live shown_prices = @puzzle.market.experiment(@shown_pin)
  pub live unpinned_prices = @puzzle.market.experiment(none)

  // The notebook begins with the market where nobody is pinned.
  pub live rows = [row_for(none)] + @file.pins.map(pin => row_for(pin))

  fn row_for(pin: Pin?) -> Row {
    Row(@file.theory, @opening, pin, @puzzle.market.experiment(pin))
  }

  // The chart has the latest fix's trial. While it's playing, `playhead` is the round that it has
  // reached.
  pub live charted_fix = match @file.outcome {
    :open => @trial?.fix else @file.failed_fixes.last()
    :solved(fix) => some(fix)
    :revealed => some(@puzzle.fix)
  }

  live rounds = match @charted_fix {
    some(fix) => repair.trial(@puzzle.market, fix)
    none => repair.history(@puzzle.market)
  }

  var playhead: Int? = if @charted_fix is none { 0 } else { none }
  pub live round = min(@playhead else repair.last_round, @rounds.size - 1)
  pub live played = @rounds[..=@round].list()

  // A trial's verdict is held back until the chart has played it.
  pub live is_trying = @playhead is not none and @charted_fix is not none

  pub live takes_moves = @file.is_open() and not @is_trying

  pub live shows_verdict = match @file.outcome {
    :open => false
    :solved(_) => not @is_trying
    :revealed => true
  }

  // Hidden prices wait for the verdict, or they would give away a trial that's still playing.
  pub fn observe(pin: Pin?) -> Observation {
    observation.observe(@puzzle.market, pin, @shows_verdict)
  }

  // The map follows either the experiment or the chart.
  pub live shows_experiment = @tool != :workshop and @file.is_open()

  pub fn experiment_reading(shop: Shop) -> Reading {
    compare(shop, @shown_pin, @shown_prices, @unpinned_prices)
  }

  pub fn map_reading(shop: Shop) -> Reading {
    if @shows_experiment { return experiment_reading(shop) }
    price = @rounds[@round].at(shop)
    Reading { price, movement: if price > repair.ceiling { :up } else { :unmoved } }
  }

  pub fn open(chosen: Tool) { @tool = chosen }

  pub fn select(shop: Shop) { @selected = shop }

  pub fn run_experiment(pin: Pin) {
    if not @takes_moves { return }
    archive.change(case, it => it.add_pin(pin))
    @chosen_pin = pin
  }

  pub fn revisit(pin: Pin?) {
    @chosen_pin = pin
    @tool = :lab
    Window.scroll_into_view("board")
  }

  // This goes by the arrow on the screen, since the saved file may be newer.
  pub fn toggle_arrow(arrow: Link) {
    if not @takes_moves { return }
    is_drawn = not @file.arrows.has(arrow)
    archive.change(case, it => it.set_arrow(arrow, is_drawn))
  }

  pub fn write_guess(guess: Guess) { archive.change(case, it => it.write_guess(guess)) }

  pub fn rub_out_guess(shop: Shop) { archive.change(case, it => it.rub_out_guess(shop)) }

  pub fn try_fix(fix: Fix) {
    market = @puzzle.market
    earlier_file = archive.change(case, it => {
      newest = copy it
      it.try_fix(market, fix)
      newest
    })

    // If another tab had closed the case, it's that tab's fix that plays.
    if earlier_file.is_open() { @trial = Trial { fix, earlier_file } }
    play_trial()
  }

  pub fn give_up(seen: Casefile) {
    if not archive.change(case, it => it.give_up(seen)) {
      toasts.show("This case has changed in another tab, so nothing was given up.")
      return
    }

    play_trial()
  }

  pub fn start_over(seen: Casefile) {
    archive.wipe(case, seen)
    if not (@file.is_replay and @file.is_untouched()) {
      toasts.show("This case has changed in another tab, so nothing was wiped.")
      return
    }

    @tool = :lab
    play(0, 40ms)
  }

  fn play_trial() {
    Window.scroll_into_view("sky")
    play(repair.today, 80ms)
  }

  action play(from: Int, pace: Duration) {
    restart if running

    if not Window.matches_media("(prefers-reduced-motion: reduce)") {
      for reached in from..@rounds.size {
        @playhead = reached
        await sleep(pace)
      }
    }

    @playhead = none
    @trial = none
  }

  // Someone who comes back to a case has already seen its trial.
  task launch {
    if @charted_fix is none { play(0, 40ms) }
  }
}
