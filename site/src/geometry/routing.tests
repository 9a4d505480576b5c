import random
import ../rules/cases
import ../rules/dealer
import ../rules/shop { all_links }
import ./ring { tall, wide }

fn expect_clear_path(layout: Ring, link: Link, curve: Curve) {
  expect curve.start.distance(layout.place(link.watcher)) < layout.shop_size * 0.7
  expect curve.end.distance(layout.place(link.rival)) < layout.shop_size * 0.7
  expect curve.start.distance(curve.end) > 20.0

  for step in 0..=20 {
    share = F64(step) / 20.0
    point = curve.start.toward(curve.bend, share).toward(curve.bend.toward(curve.end, share), share)
    for shop in link.watcher.others().filter(other => other != link.rival) {
      expect point.distance(layout.place(shop)) > layout.shop_size * 0.5
    }
  }
}

test "an arrow runs from its watcher to its rival, and passes no other shop" (link: Link) {
  for layout in [wide, tall] { expect_clear_path(layout, link, route(layout, [link])[link]) }
}

// Gives the corners of a head, as arrows.stet draws it.
fn corners(curve: Curve) -> List<Point> {
  (sin, cos) = (curve.degrees().to_radians().sin(), curve.degrees().to_radians().cos())
  [(2.0, 0.0), (-11.0, -5.5), (-11.0, 5.5)].map(((x, y)) => {
    Point { x: curve.end.x + x * cos - y * sin, y: curve.end.y + x * sin + y * cos }
  })
}

// Whether there's a direction in which all of one head is more than a pen's width past the other.
fn are_apart(one: [Point], another: [Point]) -> Bool {
  for degrees in 0..360 by 5 {
    (sin, cos) = (F64(degrees).to_radians().sin(), F64(degrees).to_radians().cos())
    if one.all(a => another.all(b => (a.x - b.x) * cos + (a.y - b.y) * sin > 1.0)) { return true }
  }

  false
}

fn expect_tidy(links: [Link]) {
  for layout in [wide, tall] {
    var heads = List<List<Point>>()
    for link, curve in route(layout, links) {
      expect_clear_path(layout, link, curve)
      expect Shop.all.min_by(shop => layout.place(shop).distance(curve.end).sort_key())
        == link.rival
      expect heads.all(head => are_apart(head, corners(curve)))
      heads.push(corners(curve))
    }
  }
}

test "no arrowheads overlap in any case's answers" {
  for case in cases.all_cases() { expect_tidy(dealer.deal(case).market.links()) }
}

test "no arrowheads overlap when everyone watches one shop, or every shop" {
  for shop in Shop.all { expect_tidy(all_links().filter(link => link.rival == shop)) }
  expect_tidy(all_links())
}

test "no arrowheads overlap on a map of any size" (seed: u32, size: u8) {
  var rng = random.new(seed)
  expect_tidy(rng.sample(all_links(), Int(size) % 73))
}
