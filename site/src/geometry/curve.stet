// The line of one arrow, and how far a point is from it.
import ./arrowhead
import ./point { Point }

// The tail is at `start` and the head at `end`. The line is pulled toward `bend`.
pub data Curve { start: Point, bend: Point, end: Point }

pub fn Curve.path(self) -> Text { "M{@start.text()} Q{@bend.text()} {@end.text()}" }

// Gives the direction in which the curve arrives at its end.
pub fn Curve.degrees(self) -> F64 { (@end.y - @bend.y).atan2(@end.x - @bend.x).to_degrees() }

pub fn Curve.point_at(self, share: F64) -> Point {
  @start.toward(@bend, share).toward(@bend.toward(@end, share), share)
}

pub fn Curve.reversed(self) -> Curve { Curve { start: @end, bend: @bend, end: @start } }

// A curve is measured as this many straight pieces.
const pieces = 32

// Gives how far a point is from an arrow's line or its head, whichever is nearer.
pub fn Curve.distance(self, point: Point) -> F64 {
  level = point.turned(@end, -@degrees())
  var least = arrowhead.distance(Point { x: level.x - @end.x, y: level.y - @end.y })
  for piece in 0..pieces {
    (from, to) = (@point_at(F64(piece) / F64(pieces)), @point_at(F64(piece + 1) / F64(pieces)))
    least = min(least, point.distance_to_line(from, to))
  }

  least
}
