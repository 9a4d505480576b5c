// One case, from the first look at its prices to its verdict.
import ./board { Board }
import ./investigation { investigation }
import ./lab { Lab }
import ./rules/cases { Case }
import ./sky { Sky }

pub view Workbench(case: Case) {
  live game = investigation(case)

  <Sky rounds={@game.played}/>
  <div class="desk">
    <Board game={@game}/>
    <section class="panel" aria-label="Tools"><Lab game={@game}/></section>
  </div>
}
