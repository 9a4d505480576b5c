// Where the player writes a new formula for one shop, and tries it on the market.
import icons { Icon }
import widgets/dialog
import ./archive
import ./investigation { investigation }
import ./rules/draft { Choice, Draft }
import ./rules/form { Checked }
import ./rules/formula { Prices }
import ./rules/money { briefly, dollars }
import ./rules/rehearsal { Rehearsal, rehearse }
import ./rules/repair { Fix, ceiling, first_scored_round, last_round, today }
import ./rules/shop { Shop, shop_count }
import ./rules/theory { Theory }
import ./shop_select { RivalSelect, ShopSelect }

pub view Workshop(game: investigation) {
  fn ask_to_give_up() {
    seen = copy game.file
    if await is_sure() { game.give_up(seen) }
  }

  <p class="terms">
    "Replace one shop's formula today, at round {today}. It holds if no price is above "
    "{briefly(ceiling)} from round {first_scored_round} to round {last_round}. That closes the case, "
    "so finish your map first."
  </p>
  <FixForm game={game}/>
  <div role="status">
    // The list could have the fix that's playing, if another tab tried it.
    if game.is_trial_playing {
      <p class="terms">"The bots are repricing…"</p>
    } else {
      <Failures game={game}/>
    }
  </div>
  <button class="link" disabled={not game.takes_moves} on.click={await ask_to_give_up()}>
    "Give up and see the answer"
  </button>
}

fn is_sure() -> Bool {
  await dialog.confirm(
    "Show the secret formulas?",
    detail: "That closes this case with no stars.",
    accept: "Show me",
    decline: "Keep trying",
  )
}

view FixForm(game: investigation) {
  var draft = Draft {}
  live written = @draft.check(game.selected)
  live checked: Checked<Fix> = match @written {
    :ready(fix) if game.file.failed_fixes.has(fix) => :unready("You've tried this one.")
    other => other
  }

  <form on.submit={if @checked is :ready(fix) { game.try_fix(fix) }}>
    <div class="sentence">
      <ShopSelect label="Shop to fix" game={game}/>
      "will charge"
      <input class="price" aria-label="Percentage" inputmode="numeric" value={edit @draft.percent}/>
      "% of"
    </div>
    <div class="sentence">
      <select aria-label="Kind of formula" value={edit @draft.choice}>
        for choice in Choice.all { <option value={choice.name}>{choice.words}</option> }
      </select>
      <RivalSelect label="Rival" rival={edit @draft.first}/>
      if @draft.choice != :one {
        "and"
        <RivalSelect label="Second rival" rival={edit @draft.second}/>
      }
    </div>
    <div class="sentence">
      <button class="primary" disabled={@checked is :unready(_) or not game.takes_moves}>
        <Icon name={icons.wrench}/>
        "Try this fix"
      </button>

      // Nothing in the form would enable the button while moves wait, so there's no advice then.
      if @checked is :unready(advice) and game.takes_moves {
        <small class="advice">{advice}</small>
      }
    </div>
    // A new key takes the last answer away.
    <Rehearse
      key={(@written, game.file.theory)}
      guesses={game.file.theory}
      opening={game.opening}
      written={@written}
    />
  </form>
}

view Rehearse(guesses: Theory, opening: Prices, written: Checked<Fix>) {
  // A rehearsal saves nothing, so it can't close the case or count against it.
  claim never uses archive.change

  var answer: Rehearsal? = none
  live guessed = Shop.all.count(shop => guesses.formula(shop) is not none)

  <div class="sentence">
    <button
      type="button"
      disabled={@guessed < shop_count or written is :unready(_)}
      on.click={if written is :ready(fix) { @answer = rehearse(guesses, opening, fix) }}
    >
      <Icon name={icons.drama}/>
      "Rehearse on my theory"
    </button>
    if @guessed < shop_count {
      <small>"A rehearsal needs a guess for all nine shops, and you have {@guessed}."</small>
    }
  </div>
  <div role="status">
    if @answer is some(answer) {
      <p class="rehearsal">
        <b>"Prediction: "</b>
        "on your theory, this fix would "
        <b>
          if answer.would_hold { "hold" } else { "fail" }
        </b>
        ", with a peak of {dollars(answer.peak)}."
      </p>
    }
  </div>
}

view Failures(game: investigation) {
  if game.file.failed_fixes.is_empty() { return }
  <h2>"Fixes that didn't hold"</h2>
  <ul class="failures">
    for i, fix in game.file.failed_fixes.reversed() key i {
      <li>
        <span>"{fix.shop.title} at {fix.formula().in_words()}"</span>
        <span class="peak">"hit {dollars(repair.scored_peak(game.puzzle.market, fix))}"</span>
      </li>
    }
  </ul>
}
