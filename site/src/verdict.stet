// What the player sees once a case is closed.
import ./goals { Goals, StarIcon }
import ./investigation { investigation }
import ./rules/cases { Case }
import ./rules/loops { Loop }
import ./rules/market { Market }
import ./rules/money { dollars }
import ./rules/repair
import ./rules/score
import ./rules/shop { Shop }
import ./storefront { ShopName }

pub view Verdict(game: investigation, next: Case?) {
  live market = game.puzzle.market
  live stars = score.count_stars(game.puzzle, game.file)
  live is_solved = game.file.outcome is :solved(_)

  <div class="verdict">
    <header>
      <h2 tabindex="-1" autofocus>
        if @is_solved { "Back to earth!" } else { "Here's what happened" }
      </h2>
      <div class="stars" role="img" aria-label="{@stars} of 3 stars">
        for i in 0..3 { <StarIcon is_lit={i < @stars}/> }
      </div>
    </header>
    if game.charted_fix is some(fix) {
      <p class="remedy">
        if @is_solved { "You set " } else { "One fix is to set " }
        <b>"{fix.shop.title} to {fix.formula().in_words()}"</b>
        ". The highest price in the scored rounds is then {dollars(repair.scored_peak(@market, fix))}."
      </p>
    }
    for i, culprit in game.guilty_loops key i { <Culprit market={@market} culprit={culprit}/> }
    <Goals game={game}/>
    <footer>
      <button on.click={game.start_over()}>"Start this case over"</button>
      if next is some(case) {
        <a class="button primary" href="?case={case.name()}">"Next case"</a>
      }
    </footer>
  </div>
}

view Culprit(market: Market, culprit: Loop) {
  <div class="culprit">
    <b>{culprit.in_words()}</b>
    <p>
      {culprit.percents(market).map(percent => "{percent}%").join(" × ")}
      " multiplied the price by {culprit.gain(market).to_fixed(2)} every {culprit.shops.size} rounds."
    </p>
  </div>
}

pub view Formulas(game: investigation) {
  <section class="sheet">
    <h2>"The secret formulas"</h2>
    <dl class="formulas">
      for shop in Shop.all {
        <div class.guilty={game.guilty_loops.any(culprit => culprit.shops.has(shop))}>
          <dt><ShopName shop={shop}/></dt>
          <dd>{game.puzzle.market.formula(shop).in_words()}</dd>
        </div>
      }
    </dl>
  </section>
}
