// Where the player pins a price, and reads what came of it.
import icons { Icon }
import ./investigation { investigation }
import ./reading { PriceTag }
import ./rules/form { price_advice }
import ./rules/market { Pin }
import ./rules/money { Cents, briefly, highest_price, million_dollars, read_price }
import ./rules/shop { Link, Shop }
import ./shop_select { ShopSelect }
import ./storefront { ShopName }

const suggested_prices: List<Cents> = [1, 100, 10_000, million_dollars]

pub view Lab(game: investigation) {
  <PinForm game={game}/>
  if game.shown_pin is some(pin) { <Findings game={game} pin={pin}/> } else { <Briefing/> }
}

view Briefing() {
  <div class="briefing">
    <h2>"Nine shops. Nine bots. Nobody is looking."</h2>
    <ol>
      <li>
        <b>"Pin"</b>
        " one shop's price. The market rewinds to its opening and runs for three rounds, so you "
        "can see who follows."
      </li>
      <li><b>"Draw"</b>" who watches whom, until you find the loop that feeds on itself."</li>
      <li><b>"Fix"</b>" one shop's formula, and bring the pencil back to earth."</li>
    </ol>
  </div>
}

view Findings(game: investigation, pin: Pin) {
  live moved = pin.shop.others().count(shop => game.experiment_reading(shop).movement != :unmoved)

  <fieldset class="findings">
    <legend role="status">
      <b>
        if @moved == 0 { "Nobody moved. " } else { "{@moved.with_noun("shop", "shops")} moved. " }
      </b>
      "Who watches {pin.shop.title} directly?"
    </legend>
    for watcher in Shop.all if watcher != pin.shop {
      arrow = Link { watcher, rival: pin.shop }
      <label>
        <input
          type="checkbox"
          aria-label={arrow.in_words()}
          checked={game.file.arrows.has(arrow)}
          disabled={not game.takes_moves}
          on.change={game.toggle_arrow(arrow)}
        />
        <ShopName shop={watcher}/>
        <PriceTag reading={game.experiment_reading(watcher)}/>
      </label>
    }
  </fieldset>
  <p class="tip"><Icon name={icons.lightbulb}/><span>{tip(pin.price, @moved)}</span></p>
}

fn tip(price: Cents, moved: Int) -> Str {
  if price < 100 {
    return "A rock-bottom price wakes the bots that chase the cheaper of two rivals, or that join price wars. Whoever watches them falls too, so check your other pins."
  }

  if moved == 0 {
    return "Some bots only notice a rival whose price is extreme. A shop that's ignored at $1,000,000 may be copied at 1¢."
  }

  // A lower pin may not trip a tripwire, and at a higher one a watcher may stop at the limit.
  if price % 1_000_000 == 0 and million_dollars <= price <= highest_price / 2 {
    return "Count the zeros. A bot that copies this pin directly charges a whole percentage of it, so it lands on the roundest number. The others copied someone else, but may still watch this shop and follow it down to 1¢."
  }

  "A big round price, such as $1,000,000, makes it easier to tell who copied it directly."
}

view PinForm(game: investigation) {
  var typed = briefly(million_dollars)
  live price = read_price(@typed)

  fn run() {
    chosen = @price else return
    game.run_experiment(Pin { shop: game.selected, price: chosen })
  }

  <form class="pin-form" on.submit={run()}>
    <div class="sentence">
      "Pin"
      <ShopSelect label="Shop to pin" game={game}/>
      "at"
      <input
        class="price"
        aria-label="Price to pin"
        inputmode="decimal"
        autocomplete="off"
        aria-invalid={@price is none}
        value={edit @typed}
      />
    </div>
    <div class="suggestions">
      <div class="segmented" role="group" aria-label="Suggested prices">
        for suggested in suggested_prices {
          <button
            type="button"
            aria-pressed={@price == suggested}
            on.click={@typed = briefly(suggested)}
          >
            {briefly(suggested)}
          </button>
        }
      </div>
      <button class="primary" disabled={@price is none or not game.takes_moves}>
        <Icon name={icons.pin}/>"Pin it"
      </button>
    </div>
    if @price is none {
      <p class="problem" role="alert">{price_advice("price")}</p>
    }
  </form>
}
