// The ring of shops, and the dragging that draws arrows between them.
import ./arrows { Arrow, DrawnArrows, MarkedArrows }
import ./investigation { investigation }
import ./reading { PriceTag }
import ./ring { Curve, Point, Ring }
import ./rules/market { Pin }
import ./rules/movement { Reading }
import ./rules/shop { Link, Shop }
import ./storefront { Storefront }

// An arrow that's being dragged out of a shop. `pointer` tells two fingers apart.
data Drag { from: Shop, pointer: Int, to: Point }

pub view ShopMap(game: investigation) {
  var layout = fitting_ring()
  var drag: Drag? = none

  // The browser ends a drag with a click on the shop where it began, which shouldn't select that.
  var has_left_shop = false

  task follow_window {
    loop {
      await Window.wait_for(["resize"])
      @layout = fitting_ring()
    }
  }

  fn point_of(event: PointerEvent) -> Point {
    scale = @layout.width / event.width
    Point { x: event.x * scale, y: event.y * scale }
  }

  fn start_drag(shop: Shop, event: PointerEvent) {
    if event.button != 0 or not game.file.is_open() { return }
    @drag = Drag { from: shop, pointer: event.id, to: @layout.place(shop) }
    @has_left_shop = false
  }

  fn move_drag(event: PointerEvent) {
    held = @drag else return
    if held.pointer != event.id { return }
    if @layout.shop_at(point_of(event)) != held.from { @has_left_shop = true }
    @drag = Drag { ..held, to: point_of(event) }
  }

  fn end_drag(event: PointerEvent) {
    held = @drag else return
    if held.pointer != event.id { return }
    if dragged_link(@layout, held) is some(link) { game.toggle_arrow(link) }
    @drag = none
  }

  fn click(shop: Shop, event: PointerEvent) {
    is_by_key = event.click_count == 0
    if is_by_key or not @has_left_shop { game.select(shop) }
  }

  // Typing a rival's initial on a shop does what a drag to that rival does.
  fn type_initial(watcher: Shop, event: KeyEvent) {
    if event.ctrl or event.alt or event.meta or event.repeat or not game.file.is_open() { return }
    rival =
      Shop.all.first_where(shop => shop.title[..1].equals_no_case_ascii(event.key)) else return
    if rival != watcher { game.toggle_arrow(Link { watcher, rival }) }
  }

  <div
    class="map"
    style.aspect-ratio="{@layout.width} / {@layout.height}"
    on.pointermove={move_drag(event)}
    on.pointerup={end_drag(event)}
    on.pointercancel={@drag = none}
    on.keydown.escape={@drag = none}
  >
    <svg
      class="arrows"
      viewBox="0 0 {@layout.width} {@layout.height}"
      role="group"
      aria-label="Arrows"
    >
      if game.shows_verdict {
        <MarkedArrows game={game} layout={@layout}/>
      } else {
        <DrawnArrows game={game} layout={@layout}/>
      }
      if @drag is some(held) and @has_left_shop {
        <Arrow
          curve={dragged_curve(@layout, held, game.file.arrows)}
          ink={:loose}
          label="A new arrow"
        />
      }
    </svg>
    for shop in Shop.all {
      <ShopButton
        shop={shop}
        layout={@layout}
        shown={game.map_reading(shop)}
        gaze={@layout.gaze(shop, game.file.arrows)}
        pin={game.shown_pin}
        aria-pressed={game.selected == shop and not game.shows_verdict}
        disabled={game.shows_verdict}
        on.pointerdown={start_drag(shop, event)}
        on.pointermove={}
        on.click={click(shop, event)}
        on.keydown={type_initial(shop, event)}
      />
    }
  </div>
}

fn dragged_link(layout: Ring, drag: Drag) -> Link? {
  rival = try layout.shop_at(drag.to)
  if rival == drag.from { none } else { Link { watcher: drag.from, rival } }
}

fn dragged_curve(layout: Ring, drag: Drag, drawn: [Link]) -> Curve {
  link = dragged_link(layout, drag) else return layout.loose_arrow(drag.from, drag.to)
  layout.arrows(drawn + [link])[link]
}

fn fitting_ring() -> Ring {
  if Window.size().0 < 560 { ring.tall } else { ring.wide }
}

view ShopButton(shop: Shop, layout: Ring, shown: Reading, gaze: Point, pin: Pin?, ...button) {
  place = layout.place(shop)
  <button
    class="plain shop shop-{shop.name}"
    style.left="{place.x * 100.0 / layout.width}%"
    style.top="{place.y * 100.0 / layout.height}%"
    style.--size="{layout.shop_size * 100.0 / layout.width}cqw"
    ...
  >
    <Storefront shop={shop} gaze={gaze}/>
    <span class="sr-only">"{shop.title} "</span>
    // A new key replays the tag's animation for each experiment.
    <PriceTag key={pin} reading={shown}/>
  </button>
}
