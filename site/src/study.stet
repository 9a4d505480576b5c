// Where the player guesses at the shops' formulas.
import icons { Icon }
import ./investigation { investigation }
import ./rules/guess_draft { Bot, GuessDraft, draft_of }
import ./rules/prediction
import ./rules/shop { Shop }
import ./rules/theory { Guess }
import ./shop_select { RivalSelect, ShopSelect }
import ./storefront { ShopName }

pub view Study(game: investigation) {
  <div id="guess-form" class="sentence" tabindex="-1">
    "Guess the formula of"
    <ShopSelect label="Shop to guess" game={game}/>
  </div>

  // Each shop keeps its own half-filled form, until its guess changes.
  for shop in Shop.all {
    <GuessForm key={game.file.theory.formula(shop)} game={game} shop={shop}/>
  }
  <Totals game={game}/>
  <Guesses game={game}/>
}

// Writing a guess or rubbing it out removes the button that had the focus. It doesn't go to a
// field, since a phone may open that field's picker.
fn focus_form() { Window.focus("guess-form") }

view Totals(game: investigation) {
  live totals = prediction.total(game.rows)

  <p class="totals" role="status">
    "Prices in your notebook: "
    <b>
      "{@totals.fit.with_commas()} fit, {@totals.missed.with_commas()} missed, {@totals.unknown.with_commas()} unknown"
    </b>
  </p>
}

view GuessForm(game: investigation, shop: Shop) {
  var draft = game.file.theory.formula(shop).map(draft_of) else GuessDraft {}
  live checked = @draft.check(shop)

  fn write() {
    :ready(guess) = @checked else return
    game.write_guess(guess)
    focus_form()
  }

  if shop != game.selected { return }
  <form on.submit={write()}>
    <div class="sentence">
      <select aria-label="Kind of bot" value={edit @draft.bot}>
        for bot in Bot.all { <option value={bot.name}>{bot.nickname}</option> }
      </select>
      <small>{@draft.bot.habit}</small>
    </div>
    <div class="sentence"><Blanks draft={edit @draft}/></div>
    <div class="sentence">
      <button class="primary" disabled={@checked is :unready(_) or not game.takes_moves}>
        <Icon name={icons.pencil}/>
        "Write this guess"
      </button>
      <small class="missing" role="status">
        if @checked is :unready(advice) { {advice} }
      </small>
    </div>
  </form>
}

// This reads as the formula will, once it's written.
view Blanks(edit draft: GuessDraft) {
  if @draft.bot == :old_timer {
    "Always"
    <PriceField label="Steady price" typed={edit @draft.price}/>
    return
  }

  <input
    class="price percent"
    aria-label="Guessed percentage"
    inputmode="numeric"
    autocomplete="off"
    value={edit @draft.percent}
  />
  match @draft.bot {
    :hunter => "% of the cheaper of"
    :snob => "% of the dearer of"
    else => "% of"
  }
  <RivalSelect label="Guessed rival" rival={edit @draft.first}/>
  if @draft.bot is :hunter | :snob {
    <span class="sentence">
      "and"
      <RivalSelect label="Second guessed rival" rival={edit @draft.second}/>
    </span>
  } else if @draft.bot is :chaser | :warrior {
    <span class="sentence">
      "or of"
      <RivalSelect label="Rival that trips it" rival={edit @draft.second}/>
    </span>
    <span class="sentence">
      if @draft.bot == :chaser { "while that's over" } else { "while that's under" }
      <PriceField label="Threshold" typed={edit @draft.price}/>
    </span>
  }
}

view PriceField(label: Str, edit typed: Text) {
  <input
    class="price"
    aria-label={label}
    inputmode="decimal"
    autocomplete="off"
    placeholder="$"
    value={edit @typed}
  />
}

view Guesses(game: investigation) {
  <ul class="guesses" aria-label="Your guesses" aria-live="polite">
    for shop in Shop.all {
      formula = game.file.theory.formula(shop) else continue
      <li>
        <button
          class="link"
          aria-label="Change {shop.title}'s guess"
          on.click={
            game.select(shop)
            focus_form()
          }
        >
          <ShopName shop={shop}/>
        </button>
        <div>
          {formula.in_words()}
          if not (Guess { shop, formula }).matches_map(game.file.arrows) {
            <p class="problem">"Differs from the map"</p>
          }
        </div>
        <button
          class="icon ghost small"
          aria-label="Rub out {shop.title}'s guess"
          title="Rub out"
          disabled={not game.takes_moves}
          on.click={
            game.rub_out_guess(shop)
            focus_form()
          }
        >
          <Icon name={icons.eraser}/>
        </button>
      </li>
    }
  </ul>
}
