// Every experiment so far, side by side.
import fields
import extra/data_table
import ./investigation { investigation }
import ./reading { PriceTag }
import ./rules/market { Pin }
import ./rules/money { briefly }
import ./rules/movement { compare }
import ./rules/shop { Shop }

// Row 0 is the market with no pin, which the others are compared with.
data Entry { number: Int, pinned: Text }
Entry is fields.Fields

fn entries(pins: [Pin]) -> List<Entry> {
  var rows: List<Entry> = [Entry { number: 0, pinned: "Nobody" }]
  for i, pin in pins {
    rows.push(Entry { number: i + 1, pinned: "{pin.shop.title} at {briefly(pin.price)}" })
  }

  rows
}

fn columns() -> List<data_table.Column> {
  prices = Shop.all.map(shop => {
    data_table.column(shop.name, shop.title, sortable: false, numeric: true, has_data: false)
  })

  [data_table.column("pinned", "Pinned")] + prices
}

pub view Notebook(game: investigation) {
  live table = data_table.table(entries(game.file.pins), entry => "{entry.number}", columns())

  <section class="sheet notebook">
    <h2>"Notebook"</h2>
    <p>
      "These are the prices at round 3. ▲ and ▼ compare each with the market where nobody is pinned."
    </p>
    <data_table.Table table={@table} label="Experiments" cards={false} class="pin-first">
      view cell(entry, field) {
        pin = game.file.pins.get(entry.number - 1)
        if Shop.from_name(field) is some(shop) {
          <PriceTag
            reading={compare(shop, pin, game.puzzle.market.experiment(pin), game.unpinned_prices)}
          />
        } else if game.file.is_open() {
          <button class="link" aria-current={pin == game.shown_pin} on.click={game.revisit(pin)}>
            {entry.pinned}
          </button>
        } else {
          {entry.pinned}
        }
      }
    </data_table.Table>
    if @table.page_count > 1 { <data_table.Footer table={@table}/> }
  </section>
}
