// The shape of an arrow's head. It points right, and is measured from the end of its curve.
import ./point { Point }

// These are one half of it, and the other is their mirror image.
const tip = Point { x: 2.0, y: 0.0 }
const barb = Point { x: -11.0, y: 5.5 }
const notch = Point { x: -8.0, y: 0.0 }

// A head takes up the circle round its corners, and a little more for the pen that outlines it. The
// circle is smallest with its middle this far back, where the tip and the barbs are about as near.
pub const setback = 5.7
const middle = Point { x: -setback, y: 0.0 }
const outline = 0.6
pub const radius = max(middle.distance(tip), middle.distance(barb)) + outline

expect (middle.distance(tip) - middle.distance(barb)).abs() < 0.1

pub fn path() -> Text {
  other_barb = Point { ..barb, y: -barb.y }
  "M{tip.text()}L{other_barb.text()}L{notch.text()}L{barb.text()}z"
}

// This is 0 for a point inside the head.
pub fn distance(point: Point) -> F64 {
  folded = Point { ..point, y: point.y.abs() }
  share = folded.y / barb.y
  if notch.toward(barb, share).x <= folded.x <= tip.toward(barb, share).x { return 0.0 }
  min(folded.distance_to_line(tip, barb), folded.distance_to_line(notch, barb))
}
