// The geometry of the map, where the shops stand in a ring.
import math
import ./rules/shop { Link, Shop, shop_count }

pub data Point { x: F64, y: F64 }

pub fn Point.distance(self, other: Point) -> F64 { (other.x - @x).hypot(other.y - @y) }

pub fn Point.toward(self, other: Point, share: F64) -> Point {
  Point { x: @x + (other.x - @x) * share, y: @y + (other.y - @y) * share }
}

pub fn Point.text(self) -> Text { "{@x.to_fixed(1)} {@y.to_fixed(1)}" }

// `shop_size` is the width of a shop, in the same units as the map.
pub data Ring { width: F64, height: F64, shop_size: F64 }

pub const wide = Ring { width: 720.0, height: 462.0, shop_size: 112.0 }
pub const tall = Ring { width: 380.0, height: 500.0, shop_size: 90.0 }

fn Ring.center(self) -> Point { Point { x: @width / 2.0, y: @height / 2.0 + 4.0 } }

pub fn Ring.place(self, shop: Shop) -> Point {
  angle = F64(Int(shop)) * math.tau / F64(shop_count)
  Point {
    x: @center().x + angle.sin() * (@width * 0.48 - @shop_size / 2.0),
    y: @center().y - angle.cos() * (@height / 2.0 - @shop_size * 0.42),
  }
}

// Gives the shop that a point is on, with some slack for a careless drop.
pub fn Ring.shop_at(self, point: Point) -> Shop? {
  nearest = try Shop.all.min_by(shop => @place(shop).distance(point).sort_key())
  if @place(nearest).distance(point) <= @shop_size * 0.6 { nearest } else { none }
}

// A bot looks toward the rival of its newest arrow.
pub fn Ring.gaze(self, shop: Shop, arrows: [Link]) -> Point {
  link = arrows.last_where(arrow => arrow.watcher == shop) else return Point { x: 0.0, y: 0.0 }
  (from, to) = (@place(shop), @place(link.rival))
  Point {
    x: (to.x - from.x) * 5.0 / from.distance(to),
    y: (to.y - from.y) * 3.0 / from.distance(to),
  }
}

// An arrow between near shops bows toward the middle, to miss any between them. Each arrow also
// keeps to one side, so that two shops that watch each other get two separate arrows.
pub fn Ring.arrow(self, link: Link) -> Curve {
  (from, to) = (@place(link.watcher), @place(link.rival))
  bow = match (Int(link.watcher) - Int(link.rival)).abs() {
    1 | 8 => 0.36
    2 | 7 => 0.46
    else => 0.1
  }

  middle = from.toward(to, 0.5).toward(@center(), bow)
  aside = 20.0 / from.distance(to)
  bend = Point { x: middle.x - (to.y - from.y) * aside, y: middle.y + (to.x - from.x) * aside }
  Curve { start: @edge(from, bend), bend, end: @edge(to, bend) }
}

// This is the arrow that's being dragged out of a shop, and hasn't reached another yet.
pub fn Ring.loose_arrow(self, shop: Shop, end: Point) -> Curve {
  start = @edge(@place(shop), end)
  Curve { start, bend: start.toward(end, 0.5), end }
}

// Gives the point where a line from a shop to `target` leaves the shop's box.
fn Ring.edge(self, place: Point, target: Point) -> Point {
  across = (target.x - place.x).abs() / (@shop_size * 0.52)
  down = (target.y - place.y).abs() / (@shop_size * 0.43)
  place.toward(target, 1.0 / max(max(across, down), 1.0))
}

pub data Curve { start: Point, bend: Point, end: Point }

pub fn Curve.path(self) -> Text { "M{@start.text()} Q{@bend.text()} {@end.text()}" }

// Gives the direction in which the curve arrives at its end.
pub fn Curve.degrees(self) -> F64 { (@end.y - @bend.y).atan2(@end.x - @bend.x).to_degrees() }
