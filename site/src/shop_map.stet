// The ring of shops, and the taps and drags that choose them and draw arrows between them.
import ./aim { Aim, Target }
import ./arrows { Arrow, DrawnArrows, MarkedArrows }
import ./geometry/curve { Curve }
import ./geometry/point { Point }
import ./geometry/ring { Ring }
import ./geometry/routing { loose_arrow, route }
import ./investigation { investigation }
import ./reading { PriceTag }
import ./rules/market { Pin }
import ./rules/movement { Reading }
import ./rules/shop { Link, Shop }
import ./storefront { Storefront }

// A finger or a mouse button that's down. `pointer` tells two fingers apart. It's a tap until it
// has left its target, and then one that began on a shop is dragging out an arrow.
data Press { target: Target, pointer: Int, start: Point, now: Aim, has_left: Bool = false }

// A tap on the edge of its target may slip off by this much.
const slip = 10.0

pub view ShopMap(game: investigation) {
  var layout = fitting_ring()
  live curves = route(@layout, game.file.arrows)

  var press: Press? = none
  var mouse: Aim? = none
  live hovered = if game.shows_verdict { none } else { @mouse?.target(@curves) }

  // What the click that follows a tap is for. A touch that only stops a scroll has no click.
  var tapped: Target? = none

  task follow_window {
    loop {
      await Window.wait_for(["resize"])
      @layout = fitting_ring()
    }
  }

  fn start_press(event: PointerEvent, heard_by: Shop?) {
    @tapped = none
    if event.button != 0 or game.shows_verdict { return }
    now = aim.measure(@layout, event)
    target = now.pressed(@curves, heard_by) else return
    @press = Press { target, pointer: event.id, start: now.point, now }
  }

  fn move(event: PointerEvent) {
    now = aim.measure(@layout, event)
    if @press is none and not event.touch { @mouse = now }
    held = @press else return
    if held.pointer != event.id { return }
    is_off = now.target(@curves) != held.target and now.point.distance(held.start) > slip
    @press = Press { ..held, now, has_left: held.has_left or is_off }
  }

  fn end_press(event: PointerEvent) {
    held = @press else return
    if held.pointer != event.id { return }
    @press = none
    if held.has_left {
      if dragged_link(held) is some(link) { game.toggle_arrow(link) }
    } else {
      // A finger that slides along a price has no click either, so a shop is chosen now.
      if held.target is :shop(shop) { game.select(shop) }
      @tapped = held.target
    }
  }

  fn click(event: PointerEvent) {
    if is_by_key(event) { return }
    match @tapped.take() else return {
      :arrow(link) => if game.file.arrows.has(link) { game.toggle_arrow(link) }
      :shop(shop) => Window.focus(aim.button_id(shop))
    }
  }

  // Typing a rival's initial on a shop does what a drag to that rival does.
  fn type_initial(watcher: Shop, event: KeyEvent) {
    if event.ctrl or event.alt or event.meta or event.repeat { return }
    rival =
      Shop.all.first_where(shop => shop.title[..1].equals_no_case_ascii(event.key)) else return
    if rival != watcher { game.toggle_arrow(Link { watcher, rival }) }
  }

  <div
    class="map"
    role="presentation"
    style.aspect-ratio="{@layout.width} / {@layout.height}"
    on.pointerover={move(event)}
    on.pointermove={move(event)}
    on.pointerup={end_press(event)}
    on.click={click(event)}
    on.pointerleave={@mouse = none}
    on.pointercancel={@press = none}
    on.keydown.escape={@press = none}
  >
    <svg
      class="arrows"
      viewBox="0 0 {@layout.width} {@layout.height}"
      role="group"
      aria-label="Arrows"
      on.pointerdown={start_press(event, none)}
      on.pointermove={}
    >
      if game.shows_verdict {
        <MarkedArrows game={game} layout={@layout}/>
      } else {
        <DrawnArrows game={game} curves={@curves} hovered={@hovered}/>
      }
      if @press is some(held)
          and held.has_left
          and held.target is :shop(from)
          and game.takes_moves {
        <Arrow
          curve={dragged_curve(@layout, from, held, game.file.arrows)}
          ink={:loose}
          label="A new arrow"
        />
      }
    </svg>
    for shop in Shop.all {
      <ShopButton
        shop={shop}
        layout={@layout}
        shown={game.map_reading(shop)}
        gaze={@layout.gaze(shop, game.file.arrows)}
        pin={game.shown_pin}
        aria-pressed={game.selected == shop and not game.shows_verdict}
        disabled={game.shows_verdict}
        class.hovered={@hovered == Target.shop(shop)}
        on.pointerdown={start_press(event, shop)}
        on.pointermove={}
        on.click={if is_by_key(event) { game.select(shop) }}
        on.keydown={type_initial(shop, event)}
      />
    }
  </div>
}

fn is_by_key(click: PointerEvent) -> Bool { click.click_count == 0 }

fn dragged_link(press: Press) -> Link? {
  :shop(watcher) = press.target else return none
  rival = try press.now.landing()
  if rival == watcher { none } else { Link { watcher, rival } }
}

fn dragged_curve(layout: Ring, from: Shop, press: Press, drawn: [Link]) -> Curve {
  link = dragged_link(press) else return loose_arrow(layout, from, press.now.point)
  route(layout, drawn + [link])[link]
}

fn fitting_ring() -> Ring {
  if Window.size().0 < 560 { ring.tall } else { ring.wide }
}

view ShopButton(shop: Shop, layout: Ring, shown: Reading, gaze: Point, pin: Pin?, ...button) {
  place = layout.place(shop)
  <button
    id={aim.button_id(shop)}
    class="plain shop shop-{shop.name}"
    style.left="{place.x * 100.0 / layout.width}%"
    style.top="{place.y * 100.0 / layout.height}%"
    style.--size="{layout.shop_size * 100.0 / layout.width}cqw"
    ...
  >
    <Storefront shop={shop} gaze={gaze}/>
    <span class="sr-only">"{shop.title} "</span>
    // A new key replays the tag's animation for each experiment.
    <PriceTag key={pin} reading={shown}/>
  </button>
}
