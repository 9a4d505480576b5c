// Where the arrows run between the shops.
import ../rules/shop { Link, Shop, shop_count }
import ./arrowhead
import ./curve { Curve }
import ./point { Point }
import ./ring { Ring }

// Lays out a map's arrows. An end that would touch another slides along its shop's edge to the
// nearest free spot. The heads choose first, and a tail that finds no room stays where it was.
pub fn route(layout: Ring, links: [Link]) -> Map<Link, Curve> {
  var curves = Map<Link, Curve>(), taken = List<Spot>()
  for link in links.sorted_by(link => (-places_apart(link), Int(link.watcher), Int(link.rival))) {
    curves[link] = lone_arrow(layout, link)
  }

  for link in curves.keys() {
    edit curve = curves[link]
    curve = slide_until(layout, curve, link.watcher, link.rival, moved => {
      head_of(moved).is_clear_of(taken)
    })

    taken.push(head_of(curve))
  }

  for link in curves.keys() {
    edit curve = curves[link]
    backward = slide_until(layout, curve.reversed(), link.rival, link.watcher, moved => {
      moved.end.distance(curve.start) < longest_tail_slide
        and tail_of(moved.reversed()).is_clear_of(taken)
    })

    curve = backward.reversed()
    taken.push(tail_of(curve))
  }

  curves
}

// This is the arrow that's being dragged out of a shop, and hasn't reached another yet.
pub fn loose_arrow(layout: Ring, shop: Shop, end: Point) -> Curve {
  start = layout.edge(layout.place(shop), end)
  Curve { start, bend: start.toward(end, 0.5), end }
}

// Counts the shorter way round the ring.
fn places_apart(link: Link) -> Int {
  apart = (Int(link.watcher) - Int(link.rival)).abs()
  min(apart, shop_count - apart)
}

// An arrow between near shops bows toward the middle, to miss any between them. Each arrow also
// keeps to one side, so that two shops that watch each other get two separate arrows.
fn lone_arrow(layout: Ring, link: Link) -> Curve {
  (from, to) = (layout.place(link.watcher), layout.place(link.rival))
  bow = match places_apart(link) {
    1 => 0.36
    2 => 0.46
    else => 0.1
  }

  middle = from.toward(to, 0.5).toward(layout.center(), bow)
  aside = 20.0 / from.distance(to)
  bend = Point { x: middle.x - (to.y - from.y) * aside, y: middle.y + (to.x - from.x) * aside }
  Curve { start: layout.edge(from, bend), bend, end: layout.edge(to, bend) }
}

// The room that an arrow's head or tail takes up.
data Spot { middle: Point, radius: F64 }

const tail_radius = 3.8
const longest_tail_slide = 3.0 * arrowhead.radius

fn head_of(curve: Curve) -> Spot {
  middle = curve.end.toward(curve.bend, arrowhead.setback / curve.end.distance(curve.bend))
  Spot { middle, radius: arrowhead.radius }
}

fn tail_of(curve: Curve) -> Spot { Spot { middle: curve.start, radius: tail_radius } }

fn Spot.is_clear_of(self, others: [Spot]) -> Bool {
  others.all(other => @middle.distance(other.middle) >= @radius + other.radius)
}

// One search for a free spot, which turns up to `most_degrees` either way round a shop, and keeps
// `gap` away from its edge.
data Sweep { most_degrees: Int, gap: F64 }

// An end stays on the side that faces its arrow. At a crowded shop it stops a head's length short,
// and it goes round to the side only if that's no good either.
const sweeps: List<Sweep> = [
  Sweep { most_degrees: 44, gap: 0.0 },
  Sweep { most_degrees: 44, gap: 2.0 * arrowhead.radius + 0.5 },
  Sweep { most_degrees: 90, gap: 0.0 },
]

const degrees_per_step = 2

// Turns a curve's end round the shop `to`, by as few degrees as will do.
fn slide_until(
  layout: Ring,
  curve: Curve,
  from: Shop,
  to: Shop,
  will_do: fn(Curve) -> Bool,
) -> Curve {
  place = layout.place(to)
  for sweep in sweeps {
    for degrees in 0..=sweep.most_degrees by degrees_per_step {
      ends =
        [degrees, -degrees].map(turn => layout.edge(place, curve.bend.turned(place, F64(turn))))
      for end in ends.sorted_by(end => end.distance(curve.start).sort_key()) {
        moved = Curve { ..curve, end: end.toward(place, -sweep.gap / end.distance(place)) }
        if will_do(moved) and is_legible(layout, moved, from, to) { return moved }
      }
    }
  }

  curve
}

const shortest_arrow = 20.0

// These are in shops' widths, and are measured from a shop's middle.
const farthest_end = 0.7
const nearest_pass = 0.5

// An arrow is checked for passing a shop at this many steps along it.
const steps = 20

// An arrow needs room for its shaft, has to end nearest its own shop, and mustn't run over a third.
fn is_legible(layout: Ring, curve: Curve, from: Shop, to: Shop) -> Bool {
  points = List.filled_by(steps + 1, step => curve.point_at(F64(step) / F64(steps)))
  bystanders = from.others().filter(shop => shop != to).map(shop => layout.place(shop))
  reach = curve.end.distance(layout.place(to))
  clearance = layout.shop_size * nearest_pass
  curve.start.distance(curve.end) > shortest_arrow
    and reach < layout.shop_size * farthest_end
    and bystanders.all(place => reach < curve.end.distance(place))
    and reach < curve.end.distance(layout.place(from))
    and bystanders.all(place => points.all(point => point.distance(place) > clearance))
}
