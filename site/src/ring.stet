// The geometry of the map, where the shops stand in a ring.
import math
import ./rules/shop { Link, Shop, shop_count }

pub data Point { x: F64, y: F64 }

pub fn Point.distance(self, other: Point) -> F64 { (other.x - @x).hypot(other.y - @y) }

pub fn Point.toward(self, other: Point, share: F64) -> Point {
  Point { x: @x + (other.x - @x) * share, y: @y + (other.y - @y) * share }
}

fn Point.turned(self, pivot: Point, degrees: F64) -> Point {
  angle = (@y - pivot.y).atan2(@x - pivot.x) + degrees.to_radians()
  Point { x: pivot.x + angle.cos() * @distance(pivot), y: pivot.y + angle.sin() * @distance(pivot) }
}

fn Point.distance_to_line(self, from: Point, to: Point) -> F64 {
  (across, down) = (to.x - from.x, to.y - from.y)
  share = ((@x - from.x) * across + (@y - from.y) * down) / (across * across + down * down)
  @distance(from.toward(to, share.clamp(0.0, 1.0)))
}

pub fn Point.text(self) -> Text { "{@x.to_fixed(1)} {@y.to_fixed(1)}" }

// `shop_size` is the width of a shop, in the same units as the map.
pub data Ring { width: F64, height: F64, shop_size: F64 }

pub const wide = Ring { width: 720.0, height: 462.0, shop_size: 112.0 }
pub const tall = Ring { width: 380.0, height: 500.0, shop_size: 90.0 }

fn Ring.center(self) -> Point { Point { x: @width / 2.0, y: @height / 2.0 + 4.0 } }

pub fn Ring.place(self, shop: Shop) -> Point {
  angle = F64(Int(shop)) * math.tau / F64(shop_count)
  Point {
    x: @center().x + angle.sin() * (@width * 0.48 - @shop_size / 2.0),
    y: @center().y - angle.cos() * (@height / 2.0 - @shop_size * 0.42),
  }
}

// Gives the shop that a point is on, with some slack for a careless drop.
pub fn Ring.shop_at(self, point: Point) -> Shop? {
  nearest = try Shop.all.min_by(shop => @place(shop).distance(point).sort_key())
  if @place(nearest).distance(point) <= @shop_size * 0.6 { nearest } else { none }
}

// A bot looks toward the rival of its newest arrow.
pub fn Ring.gaze(self, shop: Shop, arrows: [Link]) -> Point {
  link = arrows.last_where(arrow => arrow.watcher == shop) else return Point { x: 0.0, y: 0.0 }
  (from, to) = (@place(shop), @place(link.rival))
  Point {
    x: (to.x - from.x) * 5.0 / from.distance(to),
    y: (to.y - from.y) * 3.0 / from.distance(to),
  }
}

// An arrowhead fits in a circle of this radius, whose middle is `head_setback` behind its curve's
// end.
const head_radius = 8.3
const head_setback = 5.7
const tail_radius = 3.8

// Lays out a map's arrows. An end that would touch another slides along its shop's edge to the
// nearest free spot. The heads choose first, and a tail that finds no room stays where it was.
pub fn Ring.arrows(self, links: [Link]) -> Map<Link, Curve> {
  var curves = Map<Link, Curve>(), taken = List<Spot>()
  for link in links.sorted_by(link => (-places_apart(link), Int(link.watcher), Int(link.rival))) {
    curves[link] = @arrow(link)
  }

  for link in curves.keys() {
    edit curve = curves[link]
    curve = @slide_until(curve, link.watcher, link.rival, moved => moved.head().is_clear_of(taken))
    taken.push(curve.head())
  }

  for link in curves.keys() {
    edit curve = curves[link]
    backward = @slide_until(curve.reversed(), link.rival, link.watcher, moved => {
      moved.end.distance(curve.start) < 3.0 * head_radius
        and moved.reversed().tail().is_clear_of(taken)
    })

    curve = backward.reversed()
    taken.push(curve.tail())
  }

  curves
}

// Turns a curve's end round the shop `to`, by as few degrees as will do. At a crowded shop it
// stops a head's length short, and goes round to the side only if that's no good either.
fn Ring.slide_until(self, curve: Curve, from: Shop, to: Shop, will_do: fn(Curve) -> Bool) -> Curve {
  place = @place(to)
  for (most_degrees, gap) in [(44, 0.0), (44, 2.0 * head_radius + 0.5), (90, 0.0)] {
    for degrees in 0..=most_degrees by 2 {
      ends = [degrees, -degrees].map(turn => @edge(place, curve.bend.turned(place, F64(turn))))
      for end in ends.sorted_by(end => end.distance(curve.start).sort_key()) {
        moved = Curve { ..curve, end: end.toward(place, -gap / end.distance(place)) }
        if will_do(moved) and @is_legible(moved, from, to) { return moved }
      }
    }
  }

  curve
}

// An arrow needs room for its shaft, has to end nearest its own shop, and mustn't run over a third.
fn Ring.is_legible(self, curve: Curve, from: Shop, to: Shop) -> Bool {
  points = List.filled_by(21, step => curve.point_at(F64(step) / 20.0))
  bystanders = from.others().filter(shop => shop != to).map(shop => @place(shop))
  reach = curve.end.distance(@place(to))
  curve.start.distance(curve.end) > 20.0
    and reach < @shop_size * 0.7
    and bystanders.all(place => reach < curve.end.distance(place))
    and reach < curve.end.distance(@place(from))
    and bystanders.all(place => points.all(point => point.distance(place) > @shop_size * 0.5))
}

// Counts the shorter way round the ring.
fn places_apart(link: Link) -> Int {
  apart = (Int(link.watcher) - Int(link.rival)).abs()
  min(apart, shop_count - apart)
}

// An arrow between near shops bows toward the middle, to miss any between them. Each arrow also
// keeps to one side, so that two shops that watch each other get two separate arrows.
fn Ring.arrow(self, link: Link) -> Curve {
  (from, to) = (@place(link.watcher), @place(link.rival))
  bow = match places_apart(link) {
    1 => 0.36
    2 => 0.46
    else => 0.1
  }

  middle = from.toward(to, 0.5).toward(@center(), bow)
  aside = 20.0 / from.distance(to)
  bend = Point { x: middle.x - (to.y - from.y) * aside, y: middle.y + (to.x - from.x) * aside }
  Curve { start: @edge(from, bend), bend, end: @edge(to, bend) }
}

// This is the arrow that's being dragged out of a shop, and hasn't reached another yet.
pub fn Ring.loose_arrow(self, shop: Shop, end: Point) -> Curve {
  start = @edge(@place(shop), end)
  Curve { start, bend: start.toward(end, 0.5), end }
}

// Gives the point where a line from a shop to `target` leaves the shop's box.
fn Ring.edge(self, place: Point, target: Point) -> Point {
  across = (target.x - place.x).abs() / (@shop_size * 0.52)
  down = (target.y - place.y).abs() / (@shop_size * 0.43)
  place.toward(target, 1.0 / max(max(across, down), 1.0))
}

pub data Curve { start: Point, bend: Point, end: Point }

pub fn Curve.path(self) -> Text { "M{@start.text()} Q{@bend.text()} {@end.text()}" }

// Gives the direction in which the curve arrives at its end.
pub fn Curve.degrees(self) -> F64 { (@end.y - @bend.y).atan2(@end.x - @bend.x).to_degrees() }

fn Curve.point_at(self, share: F64) -> Point {
  @start.toward(@bend, share).toward(@bend.toward(@end, share), share)
}

// Gives how far a point is from an arrow's line or its head, whichever is nearer.
pub fn Curve.distance(self, point: Point) -> F64 {
  var least = @distance_to_head(point)
  for step in 0..32 {
    (from, to) = (@point_at(F64(step) / 32.0), @point_at(F64(step + 1) / 32.0))
    least = min(least, point.distance_to_line(from, to))
  }

  least
}

// These are half of a head that points right, measured from its curve's end.
const head_tip = Point { x: 2.0, y: 0.0 }
const head_barb = Point { x: -11.0, y: 5.5 }
const head_notch = Point { x: -8.0, y: 0.0 }

pub fn head_path() -> Text {
  other_barb = Point { ..head_barb, y: -head_barb.y }
  "M{head_tip.text()}L{other_barb.text()}L{head_notch.text()}L{head_barb.text()}z"
}

fn Curve.distance_to_head(self, point: Point) -> F64 {
  level = point.turned(@end, -@degrees())
  folded = Point { x: level.x - @end.x, y: (level.y - @end.y).abs() }
  share = folded.y / head_barb.y
  if head_notch.toward(head_barb, share).x <= folded.x <= head_tip.toward(head_barb, share).x {
    return 0.0
  }

  min(folded.distance_to_line(head_tip, head_barb), folded.distance_to_line(head_notch, head_barb))
}

fn Curve.reversed(self) -> Curve { Curve { start: @end, bend: @bend, end: @start } }

// The room that an arrow's head or tail takes up.
data Spot { middle: Point, radius: F64 }

fn Curve.head(self) -> Spot {
  Spot { middle: @end.toward(@bend, head_setback / @end.distance(@bend)), radius: head_radius }
}

fn Curve.tail(self) -> Spot { Spot { middle: @start, radius: tail_radius } }

fn Spot.is_clear_of(self, others: [Spot]) -> Bool {
  others.all(other => @middle.distance(other.middle) >= @radius + other.radius)
}
