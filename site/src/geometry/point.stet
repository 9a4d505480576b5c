// A place on the map, in the map's own units.

pub data Point { x: F64, y: F64 }

pub fn Point.distance(self, other: Point) -> F64 { (other.x - @x).hypot(other.y - @y) }

pub fn Point.toward(self, other: Point, share: F64) -> Point {
  Point { x: @x + (other.x - @x) * share, y: @y + (other.y - @y) * share }
}

pub fn Point.turned(self, pivot: Point, degrees: F64) -> Point {
  angle = (@y - pivot.y).atan2(@x - pivot.x) + degrees.to_radians()
  Point { x: pivot.x + angle.cos() * @distance(pivot), y: pivot.y + angle.sin() * @distance(pivot) }
}

pub fn Point.distance_to_line(self, from: Point, to: Point) -> F64 {
  (across, down) = (to.x - from.x, to.y - from.y)
  share = ((@x - from.x) * across + (@y - from.y) * down) / (across * across + down * down)
  @distance(from.toward(to, share.clamp(0.0, 1.0)))
}

pub fn Point.text(self) -> Text { "{@x.to_fixed(1)} {@y.to_fixed(1)}" }
