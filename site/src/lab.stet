// Where the player pins a price, and reads what came of it.
import icons { Icon }
import ./investigation { investigation }
import ./rules/market { Pin }
import ./rules/money { Cents, briefly, dollars, highest_price, million_dollars, read_price }
import ./rules/shop { Shop }

const suggested_prices: List<Cents> = [1, 100, 10_000, million_dollars]

pub view Lab(game: investigation) {
  <PinForm game={game}/>
}

view PinForm(game: investigation) {
  var typed = briefly(million_dollars)
  live price = read_price(@typed)

  fn run() {
    chosen = @price else return
    game.run_experiment(Pin { shop: game.selected, price: chosen })
  }

  <form class="pin-form" on.submit={run()}>
    <div class="sentence">
      "Pin"
      <select aria-label="Shop to pin" value={game.selected} on.change={game.select(value)}>
        for shop in Shop.all { <option value={shop.name}>{shop.title}</option> }
      </select>
      "at"
      <input
        class="price"
        aria-label="Price to pin"
        inputmode="decimal"
        autocomplete="off"
        aria-invalid={@price is none}
        value={edit @typed}
      />
    </div>
    <div class="suggestions">
      <div class="segmented" role="group" aria-label="Suggested prices">
        for suggested in suggested_prices {
          <button
            type="button"
            aria-pressed={@price == suggested}
            on.click={@typed = briefly(suggested)}
          >
            {briefly(suggested)}
          </button>
        }
      </div>
      <button class="primary" disabled={@price is none}><Icon name={icons.pin}/>"Pin it"</button>
    </div>
    if @price is none {
      <p class="problem" role="alert">
        "Give a price in whole cents, from $0.01 to {dollars(highest_price)}."
      </p>
    }
  </form>
}
