// How the player's theory arrived at one price in the notebook.
import widgets/dialog
import ./rules/formula { Prices }
import ./rules/market { Pin }
import ./rules/money { briefly, dollars }
import ./rules/prediction { Row }
import ./rules/shop { Shop }
import ./rules/theory { Theory }
import ./rules/working { work_out }
import ./storefront { ShopName }

// Names one price in the notebook.
pub fn price_name(shop: Shop, pin: Pin?) -> Text {
  held = pin else return "{shop.title}, with nobody pinned"
  "{shop.title}, with {held.shop.title} pinned at {briefly(held.price)}"
}

// Another tab may rub out a guess while this is open, or wipe the row.
pub view Working(guesses: Theory, opening: Prices, row: Row?, shop: Shop, on.close) {
  <dialog.Dialog class="working" aria-label="The working" on.close={on.close()}>
    <header>
      <h2>"The working"</h2>
      <button on.click={on.close()}>"Close"</button>
    </header>
    if row is some(found) and found.predicted.at(shop) is some(predicted) {
      <p>
        <b>"{price_name(shop, found.pin)}. "</b>
        "Your theory predicts {dollars(predicted)}, "
        if found.mark(shop) == :fit {
          "which fits."
        } else {
          "but the real price is {dollars(found.real.at(shop))}."
        }
      </p>
      <Stages guesses={guesses} opening={opening} pin={found.pin} shop={shop}/>
    } else {
      <p>"Your theory no longer predicts this price."</p>
    }
  </dialog.Dialog>
}

view Stages(guesses: Theory, opening: Prices, pin: Pin?, shop: Shop) {
  for round, stage in work_out(guesses, opening, pin, shop) key round {
    if stage.shops.is_empty() { continue }
    <section>
      <h3>
        if round == 0 { "Opening" } else { "Round {round}" }
      </h3>
      <ul>
        for needed in stage.shops {
          price = stage.forecast.at(needed) else panic("a known price's working has no gaps")
          <li>
            <ShopName shop={needed}/>
            <b class="price">{dollars(price)}</b>
            if pin?.shop == needed {
              <small>"pinned"</small>
            } else if round > 0 and guesses.formula(needed) is some(formula) {
              <small>{formula.in_words()}</small>
            }
          </li>
        }
      </ul>
    </section>
  }
}
