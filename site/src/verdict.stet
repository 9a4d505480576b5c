// What the player sees once a case is closed.
import browser
import icons { Icon }
import widgets/dialog
import ./goals { Goals, StarIcon }
import ./investigation { investigation }
import ./rules/accuracy { judge }
import ./rules/cases { Case }
import ./rules/loops { Loop }
import ./rules/market { Market }
import ./rules/money { dollars }
import ./rules/repair { Fix }
import ./rules/score
import ./rules/shop { Shop }
import ./storefront { ShopName }

pub view Verdict(game: investigation, case: Case) {
  live market = game.puzzle.market
  live stars = score.count_stars(game.puzzle, game.file)
  live is_solved = game.file.outcome is :solved(_)

  fn ask_to_start_over() {
    seen = copy game.file
    if await is_sure() { game.start_over(seen) }
  }

  <div class="verdict">
    <header>
      <h2 tabindex="-1" autofocus>
        if @is_solved { "Back to earth!" } else { "Here's what happened" }
      </h2>
      <div class="stars" role="img" aria-label="{@stars} of 3 stars">
        for i in 0..3 { <StarIcon is_lit={i < @stars}/> }
      </div>
    </header>
    if game.charted_fix is some(fix) {
      <p class="remedy">
        if @is_solved { "You set " } else { "One fix is to set " }
        <b>"{fix.shop.title} to {fix.formula().in_words()}"</b>
        ". The highest price in the scored rounds is then {dollars(repair.scored_peak(@market, fix))}."
      </p>
    }
    for i, culprit in game.guilty_loops key i { <Culprit market={@market} culprit={culprit}/> }
    <Goals game={game}/>
    if game.file.outcome is :solved(fix) {
      <Receipt game={game} case={case} fix={fix} stars={@stars}/>
    }
    <footer>
      <button on.click={await ask_to_start_over()}>"Start this case over"</button>
      if case.next() is some(next) {
        <a class="button primary" href="?case={next.name()}">"Next case"</a>
      }
    </footer>
  </div>
}

fn is_sure() -> Bool {
  await dialog.confirm(
    "Start this case over?",
    detail: "That wipes its pins, its map and any stars. Your next try will be marked as a replay.",
    accept: "Wipe it",
    is_destructive: true,
  )
}

// A summary to send to a friend. It gives away nothing about the map.
view Receipt(game: investigation, case: Case, fix: Fix, stars: Int) {
  live rounds = repair.trial(game.puzzle.market, fix)
  live summary =
    "{dollars(@rounds[repair.today].highest())} → {dollars(@rounds[repair.last_round].highest())}"

  // This has a line of its own, since a toast would cover the buttons below.
  var notice = ""

  action tell(news: Text) {
    restart if running

    @notice = news
    await sleep(5s)
    @notice = ""
  }

  action share() {
    skip if running

    site = "{window.location.origin}{window.location.pathname}"
    rating = "★".repeat(stars) + "☆".repeat(3 - stars)
    replay_note = if game.file.is_replay { " (replay)" } else { "" }
    text = "The Million Dollar Pencil, case {case.name()} {rating}{replay_note}\n"
      + "{@summary} in {game.file.pins.size.with_noun("pin", "pins")}\n{site}?case={case.name()}"
    if await Clipboard.write(text) {
      tell("Copied. Send it to a friend.")
    } else {
      tell("This browser wouldn't copy it.")
    }
  }

  <div class="receipt">
    <span class="price">{@summary}</span>
    <button class="small" on.click={share()}><Icon name={icons.clipboard}/>"Copy result"</button>
  </div>
  <p class="notice" role="status">{@notice}</p>
}

view Culprit(market: Market, culprit: Loop) {
  <div class="culprit">
    <b>{culprit.in_words()}</b>
    <p>
      {culprit.percents(market).map(percent => "{percent}%").join(" × ")}
      " multiplies a price by {culprit.gain(market).to_fixed(2)} every {culprit.shops.size} rounds."
    </p>
  </div>
}

pub view Formulas(game: investigation) {
  <section class="sheet">
    <h2>"The secret formulas"</h2>
    <dl class="formulas">
      for shop in Shop.all {
        secret = game.puzzle.market.formula(shop)
        <div class.guilty={game.guilty_loops.any(culprit => culprit.shops.has(shop))}>
          <dt><ShopName shop={shop}/></dt>
          <dd>{secret.in_words()}</dd>
          if game.file.theory.formula(shop) is some(guess) {
            judged = judge(guess, secret)
            <dd class="guess guess-{judged.name}">
              "Your guess was "<b>{judged.words}</b>": {guess.in_words()}"
            </dd>
          }
        </div>
      }
    </dl>
  </section>
}
