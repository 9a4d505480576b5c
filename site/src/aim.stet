// What a finger or the mouse is on. The browser can't be asked, since it goes by which of several
// invisible margins is on top, and not by what the player sees.
import page
import ./geometry/curve { Curve }
import ./geometry/point { Point }
import ./geometry/ring { Ring }
import ./rules/shop { Link, Shop }

pub type Target = shop(Shop) | arrow(Link)

// A thin line is hard to hit, so an arrow reaches this far. In a shop's margin it has to be
// touched.
const arrow_reach = 8.0
const reach_in_margin = 3.0

// `point` is in the ring's units. `pictured` is the shop whose picture or price is there, and
// `surrounding` the one whose button is.
pub type Aim { pub readonly point: Point, pictured: Shop?, surrounding: Shop? }

// A price's width depends on its digits and its font, so it has to be measured.
pub fn measure(layout: Ring, event: PointerEvent) -> Aim {
  map = page.rect(".map") else panic("the map is drawn while it hears events")
  scale = layout.width / map.width
  Aim {
    point: Point { x: (event.client_x - map.x) * scale, y: (event.client_y - map.y) * scale },
    pictured: top_shop(event, [".storefront", ".tag"]),
    surrounding: top_shop(event, [""]),
  }
}

// Later shops are drawn over earlier ones.
fn top_shop(event: PointerEvent, parts: [Str]) -> Shop? {
  Shop.all.last_where(shop => parts.any(part => {
    page.rect("#{button_id(shop)} {part}") is some(box)
      and 0.0 <= event.client_x - box.x <= box.width
      and 0.0 <= event.client_y - box.y <= box.height
  }))
}

pub fn button_id(shop: Shop) -> HtmlName { "shop-{shop.name}" }

pub fn Aim.target(self, curves: Map<Link, Curve>) -> Target? {
  if @pictured is some(shop) { return Target.shop(shop) }
  reach = if @surrounding is none { arrow_reach } else { reach_in_margin }
  if curves.keys().min_by(link => curves[link].distance(@point).sort_key()) is some(nearest)
      and curves[nearest].distance(@point) <= reach {
    return Target.arrow(nearest)
  }

  Target.shop(try @surrounding)
}

// Gives the shop that an arrow would go to, if it were dropped here.
pub fn Aim.landing(self, layout: Ring) -> Shop? {
  @pictured else @surrounding else layout.shop_at(@point)
}
