// One case, from the first look at its prices to its verdict.
import widgets/tabs
import ./board { Board }
import ./goals { Goals }
import ./investigation { Tool, investigation }
import ./lab { Lab }
import ./notebook { Notebook }
import ./rules/casefile { Casefile }
import ./rules/cases { Case }
import ./sky { Sky }
import ./study { Study }
import ./verdict { Formulas, Verdict }
import ./workshop { Workshop }

// `shelf` is given the case's file as this tab has it, which may be held back by a trial.
pub view Workbench(case: Case, shelf: view(Casefile)) {
  live game = investigation(case)

  <Sky rounds={@game.played}><News game={@game} case={case}/></Sky>
  <div class="desk">
    <Board game={@game}/>
    <section class="panel" aria-label="Tools">
      if @game.shows_verdict {
        <Verdict game={@game} case={case}/>
      } else {
        <Tools game={@game}/>
      }
    </section>
    if @game.shows_verdict { <Formulas game={@game}/> }
    <Notebook game={@game}/>
  </div>
  shelf(@game.file)
}

// On a phone the tools are out of sight while a trial plays, so its result is given here too.
view News(game: investigation, case: Case) {
  match game.charted_fix {
    none => "Nine shops' bots are copying each other.\n{case.grade.brief}"
    some(fix) => {
      "{fix.shop.title} has a new formula.\n"
      if game.is_trial_playing {
        "Will it hold?"
      } else if game.file.is_open() {
        "It didn't hold. The next fix starts from today again."
      } else {
        "It held, through every scored round."
      }
    }
  }
}

// All the tools stay drawn, so that a half-filled form is still there after a look at another.
view Tools(game: investigation) {
  <tabs.Tabs
    id="tools"
    aria-label="Tools"
    items={Tool.all}
    selected={game.tool}
    on.select={game.open(value)}
  >
    view label(tool) { {tool.title} }
  </tabs.Tabs>
  <tabs.Panel id="tools" class="tool">
    <div hidden={game.tool != :lab}><Lab game={game}/></div>
    <div hidden={game.tool != :workshop}><Workshop game={game}/></div>
    <div hidden={game.tool != :study}><Study game={game}/></div>
  </tabs.Panel>
  <footer>
    <Goals game={game}/>
  </footer>
}
