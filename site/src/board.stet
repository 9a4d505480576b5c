// The map of the nine shops, with their prices.
import ./investigation { investigation }
import ./reading { PriceTag, Reading }
import ./ring { Ring }
import ./rules/money { briefly }
import ./rules/shop { Shop }
import ./storefront { Storefront }

pub view Board(game: investigation) {
  var layout = fitting_ring()

  task follow_window {
    loop {
      await Window.wait_for(["resize"])
      @layout = fitting_ring()
    }
  }

  <section class="board" aria-label="The map">
    <header>
      <p class="caption">
        if game.shown_pin is some(pin) {
          "Round 3, with {pin.shop.title} pinned at {briefly(pin.price)}"
        } else {
          "Round 3, with nobody pinned"
        }
      </p>
    </header>
    <div class="map" style.aspect-ratio="{@layout.width} / {@layout.height}">
      for shop in Shop.all {
        <ShopButton
          shop={shop}
          layout={@layout}
          shown={reading.compare(shop, game.shown_pin, game.shown_prices, game.unpinned_prices)}
          aria-pressed={game.selected == shop}
          on.click={game.select(shop)}
        />
      }
    </div>
  </section>
}

fn fitting_ring() -> Ring {
  if Window.size().0 < 560 { ring.tall } else { ring.wide }
}

view ShopButton(shop: Shop, layout: Ring, shown: Reading, ...button) {
  place = layout.place(shop)
  <button
    class="plain shop shop-{shop.name}"
    style.left="{place.x * 100.0 / layout.width}%"
    style.top="{place.y * 100.0 / layout.height}%"
    style.--size="{layout.shop_size * 100.0 / layout.width}cqw"
    ...
  >
    <Storefront shop={shop}/>
    <span class="sr-only">"{shop.title} "</span>
    <PriceTag key={shown.price} reading={shown}/>
  </button>
}
