// What a tap, a click, a drag or a key on the map acts on.
import random
import test_tabs { BoundingBox, BrowserTab, css, open_blank_tab, open_tab, role }
import ./geometry/curve { Curve }
import ./geometry/point { Point }
import ./geometry/ring { Ring, tall, wide }
import ./geometry/routing { route }
import ./rules/casefile { Casefile }
import ./rules/shop { Link, Shop, all_links }
import ./steps/drawing { drag_arrow, has_arrow, has_just_arrows, is_drawn, type_arrow }
import ./steps/playing { pin, progress, try_fix }
import ./steps/saving { put_save, save_of, save_with }

with test_tabs

fn open_map(width: Int, links: [Link]) -> BrowserTab {
  var file = Casefile()
  for link in links { file.set_arrow(link, true) }
  tab = open_blank_tab()
  tab.resize(width, 900)
  tab.set_reduced_motion(true)
  put_save(tab, save_with(file))
  tab.visit("/")
  tab
}

fn along(curve: Curve, share: F64) -> Point {
  curve.start.toward(curve.bend, share).toward(curve.bend.toward(curve.end, share), share)
}

// Gives a point of the ring in pixels from the map's corner.
fn in_pixels(tab: BrowserTab, layout: Ring, point: Point) -> Point {
  scale = tab.bounding_box(css(".map")).width / layout.width
  Point { x: point.x * scale, y: point.y * scale }
}

fn touch(tab: BrowserTab, at: Point) {
  tab.finger_down(css(".map"), at.x, at.y)
  tab.finger_up()
}

fn click(tab: BrowserTab, at: Point) {
  tab.point_at(css(".map"), at.x, at.y)
  tab.pointer_down()
  tab.pointer_up()
}

test "dragging draws an arrow without selecting a shop, and dragging again rubs it out" {
  tab = open_tab("/")
  pin(tab, "Acme", "100")
  drag_arrow(tab, :folio, :acme)
  expect has_arrow(tab, "Folio watches Acme", "pencil")
  expect tab.is_checked(role(:checkbox, "Folio watches Acme"))
    and tab.value("Shop to pin") == "acme"
  drag_arrow(tab, :folio, :acme)
  expect tab.count(css(".arrow")) == 0

  tab.press_in(css(".shop.shop-etch"), "enter")
  expect tab.value("Shop to pin") == "etch"
  tab.click(css(".shop.shop-hexa"))
  expect tab.value("Shop to pin") == "hexa"
}

test "a drag that's dropped on nothing, or stopped by Escape, draws nothing" {
  tab = open_tab("/")
  tab.point_at(css(".shop.shop-acme"), 40.0, 30.0)
  tab.pointer_down()
  tab.point_at(css(".map"), 360.0, 250.0)
  expect has_arrow(tab, "A new arrow", "loose")
  tab.pointer_up()
  expect tab.count(css(".arrow")) == 0

  tab.point_at(css(".shop.shop-acme"), 40.0, 30.0)
  tab.pointer_down()
  tab.point_at(css(".shop.shop-cedar"), 40.0, 30.0)
  tab.press("escape")
  tab.pointer_up()
  expect tab.count(css(".arrow")) == 0
}

test "a finger draws an arrow on a phone" {
  tab = open_tab("/")
  tab.resize(390, 900)
  tab.finger_down(css(".shop.shop-acme"), 40.0, 30.0)
  tab.finger_move(css(".shop.shop-cedar"), 40.0, 30.0)
  tab.finger_up()
  expect has_arrow(tab, "Acme watches Cedar", "pencil")
}

test "a click on an arrow rubs it out" {
  tab = open_tab("/")
  drag_arrow(tab, :hexa, :blotto)
  tab.click(css(".arrow .head"))
  expect tab.count(css(".arrow")) == 0
}

test "a tap on an arrow rubs out that one, and not one that runs beside it" {
  set_time_limit(120s)
  (tapped, beside) =
    (Link { watcher: :etch, rival: :doodle }, Link { watcher: :etch, rival: :blotto })
  links = each([tapped, beside], [beside, tapped])
  tab = open_tab("/")
  tab.resize(390, 900)
  for link in links { type_arrow(tab, link.watcher, link.rival) }
  touch(tab, in_pixels(tab, tall, along(route(tall, links)[tapped], each(0.25, 0.5, 0.75))))
  expect has_just_arrows(tab, ["Etch watches Blotto"])
  tab.reload()
  expect has_just_arrows(tab, ["Etch watches Blotto"])
}

test "the mouse highlights the arrow that it's on, and a click rubs out that one" {
  (clicked, crossing) =
    (Link { watcher: :acme, rival: :gumbo }, Link { watcher: :cedar, rival: :hexa })
  tab = open_map(1280, [clicked, crossing])
  curves = route(wide, [clicked, crossing])
  [one, another] = [clicked, crossing].map(
    link => List.filled_by(1001, i => along(curves[link], F64(i) / 1000.0))
  ) else panic("there are two")

  // This is on the first line, 5 pixels above the second.
  gap = 5.0 / in_pixels(tab, wide, Point { x: 1.0, y: 1.0 }).y
  point = one.first_where(
    it => another.any(below => Point { ..it, y: it.y + gap }.distance(below) < 0.3)
  ) else panic("they cross")
  at = in_pixels(tab, wide, point)
  tab.point_at(css(".map"), at.x, at.y)
  expect tab.attribute(css(".erasable.hovered .arrow"), "aria-label") == "Acme watches Gumbo"
  click(tab, at)
  expect has_just_arrows(tab, ["Cedar watches Hexa"])
}

// Gives the boxes of the elements that match, in pixels from the map's corner.
fn boxes(tab: BrowserTab, selector: Str) -> List<BoundingBox> {
  map = tab.bounding_box(css(".map"))
  tab.bounding_boxes(css(selector))
    .map(box => BoundingBox { ..box, x: box.x - map.x, y: box.y - map.y })
}

fn is_in(box: BoundingBox, at: Point, slack: F64) -> Bool {
  -slack < at.x - box.x < box.width + slack and -slack < at.y - box.y < box.height + slack
}

// A plain model of an arrow, as dots along its line and all over its head.
fn dots(curve: Curve) -> List<Point> {
  var found = List.filled_by(2001, i => along(curve, F64(i) / 2000.0))
  (sin, cos) = (curve.degrees().to_radians().sin(), curve.degrees().to_radians().cos())
  for side in -20..=20 {
    back = Point { x: -8.0 - 3.0 * F64(side.abs()) / 20.0, y: 5.5 * F64(side) / 20.0 }
    for step in 0..=40 {
      dot = back.toward(Point { x: 2.0, y: 0.0 }, F64(step) / 40.0)
      found.push(Point {
        x: curve.end.x + dot.x * cos - dot.y * sin,
        y: curve.end.y + dot.x * sin + dot.y * cos,
      })
    }
  }

  found
}

fn gap_to(curve: Curve, point: Point) -> F64 {
  var least = 1000.0
  for dot in dots(curve) { least = min(least, dot.distance(point)) }
  least
}

test "on a made-up map, the nearest arrow in reach is rubbed out, and no other" {
  set_time_limit(120s)
  (width, layout) = each((390, tall), (1280, wide))
  is_touch = each(true, false)
  var rng = random.new(if is_touch { 1 } else { 2 })
  var links = rng.sample(all_links(), 36)
  tab = open_map(width, links)
  (buttons, drawings) = (boxes(tab, ".shop"), boxes(tab, ".shop .storefront, .shop .tag"))
  scale = in_pixels(tab, layout, Point { x: 1.0, y: 1.0 }).x

  while links.size > 16 {
    curves = route(layout, links)
    near = along(curves[links[rng.below(links.size)]], rng.float())
    point = Point { x: near.x + rng.float() * 24.0 - 12.0, y: near.y + rng.float() * 24.0 - 12.0 }
    at = Point { x: point.x * scale, y: point.y * scale }
    gaps = links.map(link => gap_to(curves[link], point))
    least = gaps.min_by(gap => gap.sort_key()) else panic("there are arrows")

    // A shop keeps its picture, its price, and the margin round them where no arrow is.
    if drawings.any(box => is_in(box, at, 1.0)) or 7.8 < least < 8.2 { continue }
    if buttons.any(box => is_in(box, at, 1.0)) and least > 2.0 { continue }

    if is_touch { touch(tab, at) } else { click(tab, at) }
    if least < 8.0 {
      nearest = links.filter(link => gap_to(curves[link], point) < least + 0.3)
      gone = nearest.first_where(link => not is_drawn(tab, link))
      expect gone is not none
      links.retain(link => link != gone)
    }

    expect tab.count(css(".arrow")) == links.size
  }
}

test "on a crowded map, an arrow can be rubbed out where it crosses a shop's margin" {
  tab = open_map(390, all_links())
  (buttons, drawings) = (boxes(tab, ".shop"), boxes(tab, ".shop .storefront, .shop .tag"))
  scale = in_pixels(tab, tall, Point { x: 1.0, y: 1.0 }).x
  link = Link { watcher: :etch, rival: :doodle }
  point = along(route(tall, all_links())[link], 0.86)
  at = Point { x: point.x * scale, y: point.y * scale }
  expect buttons.any(box => is_in(box, at, -3.0)) and not drawings.any(box => is_in(box, at, 1.0))

  if each(true, false) { touch(tab, at) } else { click(tab, at) }
  expect not is_drawn(tab, link) and tab.count(css(".arrow")) == 71
  expect tab.value("Shop to pin") == "acme"
}

fn slide(tab: BrowserTab, from: Point, to: Point) {
  tab.finger_down(css(".map"), from.x, from.y)
  tab.finger_move(css(".map"), to.x, to.y)
  tab.finger_up()
}

test "a tap at either end of Acme's price chooses Acme, even if the finger slips" {
  set_time_limit(120s)
  tab = open_map(390, [])
  pin(tab, "Acme", "1,000,000")
  price = boxes(tab, ".shop-acme .tag")[0]
  (end, inward) = each((price.x, 1.0), (price.x + price.width, -1.0))
  for inside in [1.0, 3.0] {
    at = Point { x: end + inward * inside, y: price.y + price.height / 2.0 }
    for drift in [0.0, 1.0] {
      tab.tap(css(".shop.shop-cedar"))
      if drift == 0.0 { touch(tab, at) } else { slide(tab, at, Point { ..at, x: at.x + inward }) }
      expect tab.value("Shop to pin") == "acme" and has_just_arrows(tab, [])
    }
  }

  tab.finger_down(css(".shop-acme .storefront"), 40.0, 30.0)
  tab.finger_move(css(".shop-inky .storefront"), 40.0, 30.0)
  tab.finger_up()
  expect has_just_arrows(tab, ["Acme watches Inky"])
}

// Gives points just inside the corners of a shop's picture and price. Where two long prices
// overlap, the later shop's is on top.
fn corners_of(tab: BrowserTab, shop: Shop) -> List<Point> {
  covers = boxes(tab, ".shop .tag")[Int(shop) + 1..].list()
  var corners = List<Point>()
  for box in boxes(tab, ".shop-{shop.name} .storefront, .shop-{shop.name} .tag") {
    for x in [box.x + 1.0, box.x + box.width - 1.0] {
      for y in [box.y + 1.0, box.y + box.height - 1.0] { corners.push(Point { x, y }) }
    }
  }

  corners.filter(at => 0.0 < at.x and not covers.any(box => is_in(box, at, 0.5)))
}

test "a touch anywhere on a shop's picture or price chooses that shop, and draws nothing" {
  set_time_limit(120s)
  (width, price) = each((320, "999,999,999.99"), (390, "1,000,000"), (1280, "999,999,999.99"))
  links = all_links().filter(link => (Int(link.rival) - Int(link.watcher) + 9) % 9 == 1)
  tab = open_map(width, links)
  pin(tab, "Acme", price)
  var rng = random.new(width)
  corners = Shop.all.map(shop => corners_of(tab, shop))

  // Each touch is on another shop than the last, and taps, slips any way, or slides along.
  for turn in 0..3 {
    for shop in Shop.all {
      own = corners[Int(shop)]
      at = own[rng.below(own.size)]
      match (turn + Int(shop)) % 3 {
        0 => touch(tab, at)
        1 => slide(tab, at, Point { x: at.x + rng.float() * 8.0 - 4.0, y: at.y + 2.0 })
        else => slide(tab, at, own.first_where(it => it.y == at.y and it != at) else at)
      }

      expect tab.value("Shop to pin") == shop.name and tab.count(css(".arrow")) == links.size
    }
  }
}

test "a drag runs between the shops that are seen at its ends" {
  set_time_limit(120s)
  tab = open_map(390, [])
  pin(tab, "Acme", "999,999,999.99")
  shop = each(Shop.acme, Shop.folio)
  cedar = boxes(tab, ".shop-cedar .storefront")[0]
  far = Point { x: cedar.x + 30.0, y: cedar.y + 20.0 }
  (out, back) = (Link { watcher: shop, rival: :cedar }, Link { watcher: :cedar, rival: shop })
  for at in corners_of(tab, shop)[4..] {
    slide(tab, at, far)
    slide(tab, far, at)
    expect has_just_arrows(tab, [out.in_words(), back.in_words()], ink: "looped")
    for link in [out, back] { type_arrow(tab, link.watcher, link.rival) }
  }
}

test "a drop may miss a shop's button by a little, and not by a lot" {
  (gap, is_near) = each((5.0, true), (25.0, false))
  tab = open_tab("/")
  tab.resize(1280, 900)
  cedar = boxes(tab, ".shop.shop-cedar")[0]
  tab.point_at(css(".shop-acme .storefront"), 40.0, 30.0)
  tab.pointer_down()
  tab.point_at(css(".map"), cedar.x - gap, cedar.y + cedar.height / 2.0)
  tab.pointer_up()
  expect if is_near {
    has_just_arrows(tab, ["Acme watches Cedar"])
  } else {
    has_just_arrows(tab, [])
  }
}

test "a drag that's let go outside the map is over" {
  tab = open_map(1280, [])
  tab.point_at(css(".shop-acme .storefront"), 40.0, 30.0)
  tab.pointer_down()
  tab.point_at(css(".ticker"), 10.0, 10.0)
  expect has_arrow(tab, "A new arrow", "loose")
  tab.pointer_up()
  expect has_just_arrows(tab, [])
}

test "a finger that just misses a shop's button chooses it, and the mouse doesn't" {
  tab = open_map(1280, [])
  cedar = boxes(tab, ".shop.shop-cedar")[0]
  at = Point { x: cedar.x - 1.0, y: cedar.y + cedar.height / 2.0 }
  click(tab, at)
  expect tab.value("Shop to pin") == "acme"
  touch(tab, at)
  expect tab.value("Shop to pin") == "cedar"
}

test "a click on a shop's price leaves the keyboard on that shop too" {
  tab = open_map(390, [])
  pin(tab, "Acme", "1,000,000")
  for at in corners_of(tab, :acme)[4..] {
    tab.click(css(".shop.shop-cedar"))
    click(tab, at)
    expect tab.value("Shop to pin") == "acme" and tab.is_focused(css(".shop.shop-acme"))
  }
}

test "a scroll or a drag that begins on an arrow leaves it" {
  link = Link { watcher: :hexa, rival: :cedar }
  tab = open_map(390, [link])
  at = in_pixels(tab, tall, along(route(tall, [link])[link], 0.5))
  tab.point_at(css(".map"), at.x, at.y)
  expect tab.count(css(".erasable.hovered")) == 1
  tab.pointer_down()
  tab.point_at(css(".map"), at.x, at.y + 40.0)
  tab.pointer_up()
  tab.hover("How to play")
  expect tab.count(css(".hovered")) == 0
  slide(tab, at, Point { ..at, y: at.y - 60.0 })
  expect has_just_arrows(tab, ["Hexa watches Cedar"])
}

test "the mouse neither highlights nor rubs out an arrow of a closed case" {
  tab = open_tab("/")
  type_arrow(tab, :hexa, :cedar)
  type_arrow(tab, :folio, :acme)
  try_fix(tab, "Acme", "Doodle")
  saved = save_of(tab)
  head = css(".ink-wrong .head")
  tab.hover(head)
  expect tab.count(css(".hovered")) == 0
  tab.click(head)
  expect tab.count(css(".hovered")) == 0 and tab.count(css(".arrow")) == 11
  expect progress(tab)[1] == "1 right, 1 wrong" and save_of(tab) == saved
}

test "the keyboard draws an arrow without spending a pin" {
  tab = open_tab("/")
  type_arrow(tab, :folio, :acme)
  expect has_arrow(tab, "Folio watches Acme", "pencil") and tab.is_visible("0 pins")
}

test "the keyboard draws and rubs out every arrow that a drag can, and spends nothing" {
  set_time_limit(120s)
  tab = open_tab("/")
  watcher = each(Shop.all)
  if Int(watcher) % 2 == 1 { tab.press_in("Pin a price", "right") }
  storefront = css(".shop.shop-{watcher.name}")
  for rival in watcher.others() {
    type_arrow(tab, watcher, rival)
    expect tab.count(css(".arrow")) == 1
    expect has_arrow(tab, "{watcher.title} watches {rival.title}", "pencil")
    tab.press("shift+{rival.name[..1]}")
    expect tab.count(css(".arrow")) == 0
  }

  for other in [watcher.name[..1], "z", "ctrl+a", "alt+b", "meta+c", "delete", "end"] {
    tab.press_in(storefront, other)
    expect tab.count(css(".arrow")) == 0
  }

  expect tab.is_visible("0 pins")
}
