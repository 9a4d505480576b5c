// Which shop or arrow a finger or the mouse is on. That's measured, since the element that hears an
// event is just the one whose invisible margin is on top, and may not be what the player sees.
import page
import ./geometry/curve { Curve }
import ./geometry/point { Point }
import ./geometry/ring { Ring }
import ./rules/shop { Link, Shop }

pub type Target = shop(Shop) | arrow(Link)

// A shop's `drawing` is its picture and price, its `margin` is the rest of its button, and its
// `outskirts` are just outside that.
type Zone = drawing | margin | outskirts

// The outskirts end this many shops' widths from a shop's middle.
const outskirts_reach = 0.6

// A thin line is hard to hit, so an arrow reaches this far. In a shop's margin it has to be
// touched.
const arrow_reach = 8.0
const reach_in_margin = 3.0

// `point` is in the ring's units, and `near` has the shop there, if there is one.
pub type Aim { pub readonly point: Point, near: (Shop, Zone)? }

pub fn measure(layout: Ring, event: PointerEvent) -> Aim {
  map = page.rect(".map") else panic("the map is drawn while it hears events")
  scale = layout.width / map.width
  point = Point { x: (event.client_x - map.x) * scale, y: (event.client_y - map.y) * scale }
  Aim { point, near: find_shop(layout, event, point) }
}

// A price's width depends on its digits and its font, so its box comes from the page. Later shops
// are drawn over earlier ones.
fn find_shop(layout: Ring, event: PointerEvent, point: Point) -> (Shop, Zone)? {
  pictured = Shop.all.last_where(shop => {
    is_over(event, "#{button_id(shop)} .storefront") or is_over(event, "#{button_id(shop)} .tag")
  })

  if pictured is some(shop) { return (shop, Zone.drawing) }
  surrounding = Shop.all.last_where(shop => is_over(event, "#{button_id(shop)}"))
  if surrounding is some(shop) { return (shop, Zone.margin) }

  nearest = try Shop.all.min_by(shop => layout.place(shop).distance(point).sort_key())
  if layout.place(nearest).distance(point) > layout.shop_size * outskirts_reach { return none }
  (nearest, Zone.outskirts)
}

fn is_over(event: PointerEvent, selector: Str) -> Bool {
  page.rect(selector) is some(box)
    and 0.0 <= event.client_x - box.x <= box.width
    and 0.0 <= event.client_y - box.y <= box.height
}

pub fn button_id(shop: Shop) -> HtmlName { "shop-{shop.name}" }

// Gives what the pointer is on.
pub fn Aim.target(self, curves: Map<Link, Curve>) -> Target? {
  match @near {
    some((shop, :drawing)) => Target.shop(shop)
    some((shop, :margin)) => @arrow_within(reach_in_margin, curves) else Target.shop(shop)
    some((_, :outskirts)) | none => @arrow_within(arrow_reach, curves)
  }
}

// Gives what a press here is on. Only the browser knows how wide a finger is, and it sends one that
// just misses a shop to that shop's button. So a press that's on nothing goes to `heard_by`.
pub fn Aim.pressed(self, curves: Map<Link, Curve>, heard_by: Shop?) -> Target? {
  @target(curves) else Target.shop(try heard_by)
}

// Gives the shop that an arrow would go to, if it were dropped here. A drop may be careless, so
// every zone counts.
pub fn Aim.landing(self) -> Shop? { (try @near).0 }

fn Aim.arrow_within(self, reach: F64, curves: Map<Link, Curve>) -> Target? {
  nearest = try curves.keys().min_by(link => curves[link].distance(@point).sort_key())
  if curves[nearest].distance(@point) <= reach { Target.arrow(nearest) } else { none }
}
