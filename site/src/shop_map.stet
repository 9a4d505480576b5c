// Draws the ring of shops and their arrows, and passes its events on to gestures.stet.
import ./aim { Target }
import ./arrows { Arrow, DrawnArrows, JudgedArrows }
import ./geometry/point { Point }
import ./geometry/ring { Ring }
import ./geometry/routing { route }
import ./gestures { gestures }
import ./investigation { investigation }
import ./reading { PriceTag }
import ./rules/market { Pin }
import ./rules/movement { Reading }
import ./rules/shop { Shop }
import ./storefront { Storefront }

pub view ShopMap(game: investigation) {
  var layout = fitting_ring()
  live curves = route(@layout, game.file.arrows)
  live input = gestures(game, @layout, @curves)

  task follow_window {
    loop {
      await Window.wait_for(["resize"])
      @layout = fitting_ring()
    }
  }

  // Stet follows a pointer off the map only if the element that heard `on.pointerdown` also has an
  // `on.pointermove`. So the arrows and each shop have an empty one, whose moves bubble up here.
  <div
    class="map"
    role="presentation"
    style.aspect-ratio="{@layout.width} / {@layout.height}"
    on.pointerover={@input.move(event)}
    on.pointermove={@input.move(event)}
    on.pointerup={@input.end_press(event)}
    on.click={@input.click(event)}
    on.pointerleave={@input.leave()}
    on.pointercancel={@input.cancel_press()}
    on.keydown.escape={@input.cancel_press()}
  >
    <svg
      class="arrows"
      viewBox="0 0 {@layout.width} {@layout.height}"
      role="group"
      aria-label="Arrows"
      on.pointerdown={@input.start_press(event, none)}
      on.pointermove={}
    >
      if game.shows_verdict {
        <JudgedArrows game={game} layout={@layout}/>
      } else {
        <DrawnArrows game={game} curves={@curves} hovered={@input.hovered}/>
      }
      if @input.dragged_curve is some(curve) {
        <Arrow curve={curve} ink={:loose} label="A new arrow"/>
      }
    </svg>
    for shop in Shop.all {
      <ShopButton
        shop={shop}
        layout={@layout}
        shown={game.map_reading(shop)}
        gaze={@layout.gaze(shop, game.file.arrows)}
        pin={game.shown_pin}
        aria-pressed={game.selected == shop and not game.shows_verdict}
        disabled={game.shows_verdict}
        class.hovered={@input.hovered == Target.shop(shop)}
        on.pointerdown={@input.start_press(event, shop)}
        on.pointermove={}
        on.click={@input.choose_by_key(shop, event)}
        on.keydown={@input.type_initial(shop, event)}
      />
    }
  </div>
}

fn fitting_ring() -> Ring {
  if Window.size().0 < 560 { ring.tall } else { ring.wide }
}

view ShopButton(shop: Shop, layout: Ring, shown: Reading, gaze: Point, pin: Pin?, ...button) {
  place = layout.place(shop)
  <button
    id={aim.button_id(shop)}
    class="plain shop shop-{shop.name}"
    style.left="{place.x * 100.0 / layout.width}%"
    style.top="{place.y * 100.0 / layout.height}%"
    style.--size="{layout.shop_size * 100.0 / layout.width}cqw"
    ...
  >
    <Storefront shop={shop} gaze={gaze}/>
    <span class="sr-only">"{shop.title} "</span>
    // A new key replays the tag's animation for each experiment.
    <PriceTag key={pin} reading={shown}/>
  </button>
}
