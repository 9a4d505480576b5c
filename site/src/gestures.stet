// The taps, drags and keys that choose a shop on the map, and that draw arrows and rub them out.
import ./aim { Aim, Target }
import ./geometry/curve { Curve }
import ./geometry/point { Point }
import ./geometry/ring { Ring }
import ./geometry/routing { loose_arrow, route }
import ./investigation { investigation }
import ./rules/shop { Link, Shop }

// A press goes from `idle` to `down`, and back if it was a drag. A tap is `lifted` until its click
// comes. That may be never, since a touch that only stops a scroll has no click.
type Gesture = idle | down(Press) | lifted(Target)

// A finger or a mouse button that's down. `pointer` tells two fingers apart. It's a tap until it
// has left its target, and then one that began on a shop is dragging out an arrow.
data Press { target: Target, pointer: Int, start: Point, now: Aim, has_left: Bool = false }

// A tap on the edge of its target may slip off by this much.
const slip = 10.0

// Gives the shop that an arrow is being dragged out of.
fn Press.dragging_from(self) -> Shop? {
  if @has_left and @target is :shop(shop) { shop } else { none }
}

// Gives the arrow that letting go would draw or rub out.
fn Press.dragged_link(self) -> Link? {
  (watcher, rival) = (try @dragging_from(), try @now.landing())
  if rival == watcher { none } else { Link { watcher, rival } }
}

// `curves` has the player's arrows, as they're drawn.
pub helper gestures(game: investigation, layout: Ring, curves: Map<Link, Curve>) {
  var gesture = Gesture.idle
  var mouse: Aim? = none

  // What a click would act on.
  pub live hovered = if game.shows_verdict { none } else { @mouse?.target(curves) }

  // The arrow that's being dragged out. Over a rival, it's where it would be if it were dropped.
  pub live dragged_curve = if @gesture is :down(press) and game.takes_moves {
    curve_of(press)
  } else {
    none
  }

  fn curve_of(press: Press) -> Curve? {
    from = try press.dragging_from()
    link = press.dragged_link() else return loose_arrow(layout, from, press.now.point)
    route(layout, game.file.arrows + [link])[link]
  }

  // `heard_by` is the shop whose button the browser sent the event to.
  pub fn start_press(event: PointerEvent, heard_by: Shop?) {
    if @gesture is :lifted(_) { @gesture = :idle }
    if event.button != 0 or game.shows_verdict { return }
    now = aim.measure(layout, event)
    target = now.pressed(curves, heard_by) else return
    @gesture = :down(Press { target, pointer: event.id, start: now.point, now })
  }

  pub fn move(event: PointerEvent) {
    now = aim.measure(layout, event)
    :down(press) = @gesture else {
      if not event.touch { @mouse = now }
      return
    }

    if press.pointer != event.id { return }
    is_off = now.target(curves) != press.target and now.point.distance(press.start) > slip
    @gesture = :down(Press { ..press, now, has_left: press.has_left or is_off })
  }

  pub fn end_press(event: PointerEvent) {
    :down(press) = @gesture else return
    if press.pointer != event.id { return }
    if press.has_left {
      @gesture = :idle
      if press.dragged_link() is some(link) { game.toggle_arrow(link) }
    } else {
      @gesture = :lifted(press.target)

      // A finger that slides along a price has no click either, so a shop is chosen now.
      if press.target is :shop(shop) { game.select(shop) }
    }
  }

  pub fn cancel_press() {
    if @gesture is :down(_) { @gesture = :idle }
  }

  pub fn leave() { @mouse = none }

  // A pointer's click acts on what was tapped, whichever element hears it.
  pub fn click(event: PointerEvent) {
    if is_by_key(event) { return }
    :lifted(target) = @gesture else return
    @gesture = :idle
    match target {
      :arrow(link) => if game.file.arrows.has(link) { game.toggle_arrow(link) }
      :shop(shop) => Window.focus(aim.button_id(shop))
    }
  }

  // Enter or Space on a shop comes as a click, with no press before it.
  pub fn choose_by_key(shop: Shop, event: PointerEvent) {
    if is_by_key(event) { game.select(shop) }
  }

  // Typing a rival's initial on a shop does what a drag to that rival does.
  pub fn type_initial(watcher: Shop, event: KeyEvent) {
    if event.ctrl or event.alt or event.meta or event.repeat { return }
    rival =
      Shop.all.first_where(shop => shop.title[..1].equals_no_case_ascii(event.key)) else return
    if rival != watcher { game.toggle_arrow(Link { watcher, rival }) }
  }
}

fn is_by_key(click: PointerEvent) -> Bool { click.click_count == 0 }
