// The state of one case on the screen, and what the player can do to it.
import widgets/toasts
import ./archive
import ./rules/casefile { Casefile }
import ./rules/cases { Case }
import ./rules/dealer
import ./rules/loops
import ./rules/market { Pin }
import ./rules/movement { Reading, compare }
import ./rules/observation { Observation }
import ./rules/prediction { Row }
import ./rules/repair { Fix }
import ./rules/shop { Link, Shop }
import ./rules/theory { Guess }

pub table Tool | title: Str {
  lab          | "Pin a price"
  workshop     | "Fix a formula"
  study        | "Test a theory"
}

// What the chart is playing, a round at a time.
type Playback =
  | stopped
  // Whatever the save calls for. That's the opening climb, the fix that's shown on giving up, or a
  // fix that another tab has tried.
  | from_save
  // A fix that this tab has just tried, and the file as it was until then.
  | own_fix(fix: Fix, earlier_file: Casefile)

pub helper investigation(case: Case) {
  pub live puzzle = dealer.deal(case)
  pub live opening = @puzzle.market.opening

  var playback = Playback.stopped

  // A fix is saved at once, but this tab keeps the earlier file until the trial has played. So
  // nothing that's drawn from the file can tell whether it holds.
  pub live file = match @playback {
    :own_fix(_, earlier_file) => earlier_file
    :stopped | :from_save => archive.file_of(case)
  }

  pub live drawn_loops = loops.find_loops(@file.arrows)
  pub live guilty_loops = loops.runaway_loops(@puzzle.market)

  // These are the tool that's open, and the shop that it will be used on.
  pub var tool = Tool.lab
  pub var selected = Shop.acme

  // The experiment that's on the map, and the market that it's compared with. The chosen pin may
  // have left the file, if the case was started over.
  var chosen_pin: Pin? = @file.pins.last()
  pub live shown_pin = @file.pins.first_where(pin => pin == @chosen_pin)
  live shown_prices = @puzzle.market.experiment(@shown_pin)
  pub live unpinned_prices = @puzzle.market.experiment(none)

  // The notebook begins with the market where nobody is pinned.
  pub live rows = [row_for(none)] + @file.pins.map(pin => row_for(pin))

  fn row_for(pin: Pin?) -> Row {
    Row(@file.theory, @opening, pin, @puzzle.market.experiment(pin))
  }

  // The chart has the latest fix's trial, or the opening climb if there's none.
  pub live charted_fix = match @file.outcome {
    :open => if @playback is :own_fix(fix, _) { some(fix) } else { @file.failed_fixes.last() }
    :solved(fix) => some(fix)
    :revealed => some(@puzzle.fix)
  }

  live rounds = match @charted_fix {
    some(fix) => repair.trial(@puzzle.market, fix)
    none => repair.history(@puzzle.market)
  }

  // The chart is drawn as far as this round, or to its own end if that's sooner.
  var playhead: Int = if @charted_fix is none { 0 } else { repair.last_round }
  pub live round = min(@playhead, @rounds.size - 1)
  pub live played = @rounds[..=@round].list()

  // This is true of any fix on the chart, even the one that's shown on giving up.
  pub live is_trial_playing = @playback is not :stopped and @charted_fix is not none

  pub live takes_moves = @file.is_open() and not @is_trial_playing

  pub live shows_verdict = match @file.outcome {
    :open => false

    // Another tab's win isn't held back as this tab's own is, so its verdict has to wait here.
    :solved(_) => not @is_trial_playing

    // A player who gives up has asked for the answers, so those don't wait.
    :revealed => true
  }

  // Hidden prices wait for the verdict, or they would give away a trial that's still playing.
  pub fn observe(pin: Pin?) -> Observation {
    observation.observe(@puzzle.market, pin, @shows_verdict)
  }

  // The map follows either the experiment or the chart.
  pub live shows_experiment = @tool != :workshop and @file.is_open()

  pub fn experiment_reading(shop: Shop) -> Reading {
    compare(shop, @shown_pin, @shown_prices, @unpinned_prices)
  }

  pub fn map_reading(shop: Shop) -> Reading {
    if @shows_experiment { return experiment_reading(shop) }
    price = @rounds[@round].at(shop)
    Reading { price, movement: if price > repair.ceiling { :up } else { :unmoved } }
  }

  pub fn open(chosen: Tool) { @tool = chosen }

  pub fn select(shop: Shop) { @selected = shop }

  pub fn revisit(pin: Pin?) {
    @chosen_pin = pin
    @tool = :lab
    Window.scroll_into_view("board")
  }

  // Every move is saved here, or else is dropped and gives none. A view that disables a move's
  // button goes by `takes_moves` too, but only to show that the move has to wait.
  fn make_move<R: Owned>(make_change: pure fn(edit Casefile) -> R) -> R? {
    if @takes_moves { some(archive.change(case, make_change)) } else { none }
  }

  pub fn run_experiment(pin: Pin) {
    if make_move(it => it.add_pin(pin)) is not none { @chosen_pin = pin }
  }

  // This goes by the arrow on the screen, since the saved file may be newer.
  pub fn toggle_arrow(arrow: Link) {
    is_drawn = not @file.arrows.has(arrow)
    _ = make_move(it => it.set_arrow(arrow, is_drawn))
  }

  pub fn write_guess(guess: Guess) { _ = make_move(it => it.write_guess(guess)) }

  pub fn rub_out_guess(shop: Shop) { _ = make_move(it => it.rub_out_guess(shop)) }

  pub fn try_fix(fix: Fix) {
    market = @puzzle.market
    earlier_file = make_move(it => {
      newest = copy it
      it.try_fix(market, fix)
      newest
    }) else return

    // If another tab had closed the case, it's that tab's fix that plays.
    play_trial(if earlier_file.is_open() { :own_fix(fix, earlier_file) } else { :from_save })
  }

  // Giving up and starting over answer a question that may have been left open, so they don't wait
  // as moves do. They're put to the saved file, and the player is told if it refuses.
  pub fn give_up(seen: Casefile) {
    if not archive.change(case, it => it.give_up(seen)) {
      toasts.show("This case has changed in another tab, so nothing was given up.")
      return
    }

    play_trial(:from_save)
  }

  pub fn start_over(seen: Casefile) {
    if not archive.wipe(case, seen) {
      toasts.show("This case has changed in another tab, so nothing was wiped.")
      return
    }

    @tool = :lab
    play_climb()
  }

  fn play_climb() { play(:from_save, 0, 40ms) }

  fn play_trial(chosen: Playback) {
    Window.scroll_into_view("sky")
    play(chosen, repair.today, 80ms)
  }

  action play(chosen: Playback, from: Int, pace: Duration) {
    restart if running

    @playback = chosen
    if not Window.matches_media("(prefers-reduced-motion: reduce)") {
      for reached in from..@rounds.size {
        @playhead = reached
        await sleep(pace)
      }
    }

    @playback = :stopped
    @playhead = repair.last_round
  }

  // Someone who comes back to a case has already seen its trial.
  task launch {
    if @charted_fix is none { play_climb() }
  }
}
