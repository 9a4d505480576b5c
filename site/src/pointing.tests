// What a tap or a click on the map acts on.
import json
import test_tabs { BrowserTab, css, open_blank_tab, open_tab }
import ./ring { Curve, Point, Ring, tall, wide }
import ./rules/casefile { Casefile }
import ./rules/shop { Link }

with test_tabs

fn open_map(width: Int, links: [Link]) -> BrowserTab {
  var file = Casefile()
  for link in links { file.set_arrow(link, true) }
  tab = open_blank_tab()
  tab.resize(width, 900)
  tab.set_reduced_motion(true)
  tab.store(:local, "million-dollar-pencil", "\{\"files\":\{\"2B-1\":{json.encode(file)}}}")
  tab.visit("/")
  tab
}

fn draw(tab: BrowserTab, link: Link) {
  tab.press_in(css(".shop.shop-{link.watcher.name}"), link.rival.name[..1])
}

fn has_only(tab: BrowserTab, links: [Link]) -> Bool {
  tab.count(css(".arrow")) == links.size
    and links.all(link => tab.count(css(".arrow[aria-label='{link.in_words()}']")) == 1)
}

fn along(curve: Curve, share: F64) -> Point {
  curve.start.toward(curve.bend, share).toward(curve.bend.toward(curve.end, share), share)
}

// Gives a point of the ring in pixels from the map's corner.
fn in_pixels(tab: BrowserTab, layout: Ring, point: Point) -> Point {
  scale = tab.bounding_box(css(".map")).width / layout.width
  Point { x: point.x * scale, y: point.y * scale }
}

fn touch(tab: BrowserTab, at: Point) {
  tab.finger_down(css(".map"), at.x, at.y)
  tab.finger_up()
}

fn click(tab: BrowserTab, at: Point) {
  tab.point_at(css(".map"), at.x, at.y)
  tab.pointer_down()
  tab.pointer_up()
}

test "a tap on an arrow rubs out that one, and not one that runs beside it" {
  set_time_limit(120s)
  (tapped, beside) =
    (Link { watcher: :etch, rival: :doodle }, Link { watcher: :etch, rival: :blotto })
  links = each([tapped, beside], [beside, tapped])
  tab = open_tab("/")
  tab.resize(390, 900)
  for link in links { draw(tab, link) }
  touch(tab, in_pixels(tab, tall, along(tall.arrows(links)[tapped], each(0.25, 0.5, 0.75))))
  expect has_only(tab, [beside])
  tab.reload()
  expect has_only(tab, [beside])
}

test "the mouse highlights the arrow that it's on, and a click rubs out that one" {
  (clicked, crossing) =
    (Link { watcher: :acme, rival: :gumbo }, Link { watcher: :cedar, rival: :hexa })
  tab = open_map(1280, [clicked, crossing])
  curves = wide.arrows([clicked, crossing])
  [one, another] = [clicked, crossing].map(
    link => List.filled_by(1001, i => along(curves[link], F64(i) / 1000.0))
  ) else panic("there are two")

  // This is on the first line, 5 pixels above the second.
  gap = 5.0 / in_pixels(tab, wide, Point { x: 1.0, y: 1.0 }).y
  point = one.first_where(
    it => another.any(below => Point { ..it, y: it.y + gap }.distance(below) < 0.3)
  ) else panic("they cross")
  at = in_pixels(tab, wide, point)
  tab.point_at(css(".map"), at.x, at.y)
  expect tab.attribute(css(".erasable:hover .arrow"), "aria-label") == "Acme watches Gumbo"
  click(tab, at)
  expect has_only(tab, [crossing])
}
