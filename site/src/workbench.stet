// One case, from the first look at its prices to its verdict.
import ./rules/cases { Case }
import ./rules/dealer
import ./rules/repair
import ./sky { Sky }

pub view Workbench(case: Case) {
  live puzzle = dealer.deal(case)
  live rounds = repair.history(@puzzle.market)

  // While the chart is playing, this is the round that it has reached.
  var playhead: Int? = 0
  live played = @rounds[..=min(@playhead else repair.last_round, @rounds.size - 1)].list()

  action play(from: Int, pace: Duration) {
    restart if running

    if not Window.matches_media("(prefers-reduced-motion: reduce)") {
      for round in from..@rounds.size {
        @playhead = round
        await sleep(pace)
      }
    }

    @playhead = none
  }

  task launch { play(0, 40ms) }

  <Sky rounds={@played}/>
}
