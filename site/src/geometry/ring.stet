// Where the shops stand on the map, which is in a ring.
import math
import ../rules/shop { Link, Shop, shop_count }
import ./point { Point }

// `shop_size` is the width of a shop, in the same units as the map.
pub data Ring { width: F64, height: F64, shop_size: F64 }

pub const wide = Ring { width: 720.0, height: 462.0, shop_size: 112.0 }
pub const tall = Ring { width: 380.0, height: 500.0, shop_size: 90.0 }

pub fn Ring.center(self) -> Point { Point { x: @width / 2.0, y: @height / 2.0 + 4.0 } }

pub fn Ring.place(self, shop: Shop) -> Point {
  angle = F64(Int(shop)) * math.tau / F64(shop_count)
  Point {
    x: @center().x + angle.sin() * (@width * 0.48 - @shop_size / 2.0),
    y: @center().y - angle.cos() * (@height / 2.0 - @shop_size * 0.42),
  }
}

// A bot looks toward the rival of its newest arrow.
pub fn Ring.gaze(self, shop: Shop, arrows: [Link]) -> Point {
  link = arrows.last_where(arrow => arrow.watcher == shop) else return Point { x: 0.0, y: 0.0 }
  (from, to) = (@place(shop), @place(link.rival))
  Point {
    x: (to.x - from.x) * 5.0 / from.distance(to),
    y: (to.y - from.y) * 3.0 / from.distance(to),
  }
}

// Gives the point where a line from a shop to `target` leaves the shop's box.
pub fn Ring.edge(self, place: Point, target: Point) -> Point {
  across = (target.x - place.x).abs() / (@shop_size * 0.52)
  down = (target.y - place.y).abs() / (@shop_size * 0.43)
  place.toward(target, 1.0 / max(max(across, down), 1.0))
}
