// Every experiment so far, side by side, and how the player's theory fares in each.
import fields
import icons { Icon }
import extra/data_table
import ./investigation { investigation }
import ./reading { PriceTag }
import ./rules/market { Pin }
import ./rules/money { briefly, dollars }
import ./rules/movement { compare }
import ./rules/prediction { Mark }
import ./rules/shop { Shop, shop_count }
import ./storefront { ShopName }
import ./working_dialog { WorkingDialog, price_name }

// What the table has of one experiment. `position` is its place in the game's rows, and tells two
// apart even if an edited save repeats a pin. The table sorts only by a field, so there's a key.
data Entry { position: Int, pin: Pin?, sort_key: Text }
Entry is fields.Fields

// The first is the market with no pin, which the others are compared with.
fn entries(pins: [Pin]) -> List<Entry> {
  var found: List<Entry> = [Entry { position: 0, pin: none, sort_key: sort_key(none) }]
  for pin in pins {
    found.push(Entry { position: found.size, pin, sort_key: sort_key(pin) })
  }

  found
}

fn pin_name(pin: Pin?) -> Text {
  held = pin else return "Nobody"
  "{held.shop.title} at {briefly(held.price)}"
}

// Rows sort by shop and then by price, with nobody last. This is twelve digits and not a number,
// since the table would align a number's column to the right.
fn sort_key(pin: Pin?) -> Text {
  held = pin else return "{shop_count}{0.zero_pad(11)}"
  "{Int(held.shop)}{held.price.zero_pad(11)}"
}

fn columns() -> List<data_table.Column> {
  prices = Shop.all.map(shop => {
    data_table.column(shop.name, shop.title, sortable: false, numeric: true, has_data: false)
  })

  [data_table.column("sort_key", "Pinned")] + prices
}

pub view Notebook(game: investigation) {
  live table = data_table.table(entries(game.file.pins), entry => "{entry.position}", columns())

  // The price whose working is open.
  var chosen: (Pin?, Shop)? = none

  <section class="sheet notebook">
    <h2>"Notebook"</h2>
    <p id="opening-prices">"Every experiment starts from these opening prices."</p>
    <ul class="opening" aria-labelledby="opening-prices">
      for shop in Shop.all {
        <li>
          <ShopName shop={shop}/>" "
          <span class="price">{dollars(game.opening.at(shop))}</span>
        </li>
      }
    </ul>
    <p>
      "These are the prices at round 3. ▲ and ▼ compare each with the market where nobody is pinned. "
      "A tick marks a price that fits your theory, and a cross one that it misses, with the price "
      "that it predicted. Choose either to see its working."
    </p>
    <data_table.Table table={@table} label="Experiments" cards={false} class="pin-first">
      view cell(entry, field) {
        pin = entry.pin
        row = game.rows.get(entry.position) else return
        if Shop.from_name(field) is some(shop) {
          <div class="cell">
            <PriceTag reading={compare(shop, pin, row.real, game.unpinned_prices)}/>
            <MarkButton
              mark={row.mark(shop)}
              name={price_name(shop, pin)}
              on.click={@chosen = (pin, shop)}
            />
          </div>
        } else if game.file.is_open() {
          <button class="link" aria-current={pin == game.shown_pin} on.click={game.revisit(pin)}>
            {pin_name(pin)}
          </button>
        } else {
          {pin_name(pin)}
        }
      }
    </data_table.Table>
    if @table.page_count > 1 { <data_table.Footer table={@table}/> }
  </section>
  if @chosen is some((pin, shop)) {
    <WorkingDialog
      guesses={game.file.theory}
      opening={game.opening}
      row={game.rows.first_where(row => row.pin == pin)}
      real={game.observe(pin)}
      shop={shop}
      on.close={@chosen = none}
    />
  }
}

view MarkButton(mark: Mark, name: Str, ...button) {
  words = match mark {
    :fit => "fits"
    :missed(predicted) => "missed, predicted {dollars(predicted)}"
    :pinned | :unknown => return
  }

  <button
    class="plain mark"
    class.miss={mark != :fit}
    aria-label="{name}: {words}"
    aria-haspopup="dialog"
    ...
  >
    if mark is :missed(predicted) {
      <Icon name={icons.x}/>
      <span class="sr-only">"missed, predicted "</span>
      <span class="price">{dollars(predicted)}</span>
    } else {
      <Icon name={icons.check}/>
      "fits"
    }
  </button>
}
