// Where the player writes a new formula for one shop, and tries it on the market.
import icons { Icon }
import widgets/dialog
import ./investigation { investigation }
import ./rules/draft { Checked, Choice, Draft }
import ./rules/money { briefly, dollars }
import ./rules/repair { ceiling, first_scored_round, last_round, today }
import ./rules/shop { Shop }

pub view Workshop(game: investigation) {
  <p class="terms">
    "Replace one shop's formula today, at round {today}. It holds if no price is above "
    "{briefly(ceiling)} from round {first_scored_round} to round {last_round}. That closes the case, "
    "so finish your map first."
  </p>
  <FixForm game={game}/>
  <div role="status">
    if game.is_trying {
      <p class="terms">"The bots are repricing…"</p>
    } else {
      <Failures game={game}/>
    }
  </div>
  <button class="link" disabled={game.is_trying} on.click={if await is_sure() { game.give_up() }}>
    "Give up and see the answer"
  </button>
}

fn is_sure() -> Bool {
  await dialog.confirm(
    "Show the secret formulas?",
    detail: "That closes this case with no stars.",
    accept: "Show me",
    decline: "Keep trying",
  )
}

view FixForm(game: investigation) {
  var draft = Draft {}
  live checked = match @draft.check(game.selected) {
    :ready(fix) if game.file.failed_fixes.has(fix) => Checked.unready("You've tried this one.")
    other => other
  }

  <form on.submit={if @checked is :ready(fix) { game.try_fix(fix) }}>
    <div class="sentence">
      <select aria-label="Shop to fix" value={game.selected} on.change={game.select(value)}>
        for shop in Shop.all { <option value={shop.name}>{shop.title}</option> }
      </select>
      "will charge"
      <input class="price" aria-label="Percentage" inputmode="numeric" value={edit @draft.percent}/>
      "% of"
    </div>
    <div class="sentence">
      <select aria-label="Kind of formula" value={edit @draft.choice}>
        for choice in Choice.all { <option value={choice.name}>{choice.words}</option> }
      </select>
      <RivalSelect label="Rival" rival={edit @draft.first}/>
      if @draft.choice != :one {
        "and"
        <RivalSelect label="Second rival" rival={edit @draft.second}/>
      }
    </div>
    <div class="sentence">
      <button class="primary" disabled={@checked is :unready(_) or game.is_trying}>
        <Icon name={icons.wrench}/>
        "Try this fix"
      </button>
      if @checked is :unready(advice) and not game.is_trying {
        <small class="advice">{advice}</small>
      }
    </div>
  </form>
}

pub view RivalSelect(label: Str, edit rival: Shop?) {
  <select aria-label={label} value={edit @rival}>
    <option value="">"Choose…"</option>
    for shop in Shop.all { <option value={shop.name}>{shop.title}</option> }
  </select>
}

view Failures(game: investigation) {
  if game.file.failed_fixes.is_empty() { return }
  <h2>"Fixes that didn't hold"</h2>
  <ul class="failures">
    for i, fix in game.file.failed_fixes.reversed() key i {
      <li>
        <span>"{fix.shop.title} at {fix.formula().in_words()}"</span>
        <span class="peak">"hit {dollars(repair.scored_peak(game.puzzle.market, fix))}"</span>
      </li>
    }
  </ul>
}
