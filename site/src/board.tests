import test_tabs { BrowserTab, css, open_tab, role }
import ./rules/shop { Shop }
import ./steps/drawing { has_arrow, tick, type_arrow }
import ./steps/guessing { open_with_guesses, true_theory }
import ./steps/playing { pin, try_fix }

with test_tabs

fn drag(tab: BrowserTab, from: Str, to: Str) {
  tab.drag(css(".shop.shop-{from}"), css(".shop.shop-{to}"))
}

test "ticking a watcher draws its arrow, and unticking rubs it out" {
  tab = open_tab("/")
  pin(tab, "Acme", "100")
  tick(tab, "Acme", ["Folio"])
  expect has_arrow(tab, "Folio watches Acme", "pencil") and tab.is_visible("1 of 10 arrows drawn")
  tick(tab, "Acme", ["Folio"])
  expect tab.count(css(".arrow")) == 0 and tab.is_visible("0 of 10 arrows drawn")
}

test "a loop in the player's map is named and colored, whether or not it's true" {
  tab = open_tab("/")
  pin(tab, "Acme", "100")
  tick(tab, "Acme", ["Hexa", "Etch"])
  pin(tab, "Hexa", "100")
  tick(tab, "Hexa", ["Acme"])
  expect tab.texts(css(".board footer")) == ["Your map has 1 loop: Acme → Hexa → Acme"]
  expect has_arrow(tab, "Acme watches Hexa", "looped")
    and has_arrow(tab, "Hexa watches Acme", "looped")
  expect has_arrow(tab, "Etch watches Acme", "pencil")
}

test "a loop is counted even when each of its arrows is on a shorter one" {
  // This is the true loop, as it's drawn by someone who ticks all of its shops that moved.
  tab = open_tab("/")
  for (rival, watchers) in [
    ("Acme", ["Folio", "Gumbo"]),
    ("Folio", ["Acme", "Gumbo"]),
    ("Gumbo", ["Acme", "Folio"]),
  ] {
    pin(tab, rival, "1,000,000")
    tick(tab, rival, watchers)
  }

  expect tab.texts(css(".board footer")) == [
    "Your map has 5 loops: Acme → Folio → Acme · Acme → Gumbo → Acme · Folio → Gumbo → Folio · …",
  ]
}

test "dragging draws an arrow without selecting a shop, and dragging again rubs it out" {
  tab = open_tab("/")
  pin(tab, "Acme", "100")
  drag(tab, "folio", "acme")
  expect has_arrow(tab, "Folio watches Acme", "pencil")
  expect tab.is_checked(role(:checkbox, "Folio watches Acme"))
    and tab.value("Shop to pin") == "acme"
  drag(tab, "folio", "acme")
  expect tab.count(css(".arrow")) == 0

  tab.press_in(css(".shop.shop-etch"), "enter")
  expect tab.value("Shop to pin") == "etch"
  tab.click(css(".shop.shop-hexa"))
  expect tab.value("Shop to pin") == "hexa"
}

test "a click on an arrow rubs it out" {
  tab = open_tab("/")
  drag(tab, "hexa", "blotto")
  tab.click(css(".arrow .head"))
  expect tab.count(css(".arrow")) == 0
}

test "a drag that's dropped on nothing, or stopped by Escape, draws nothing" {
  tab = open_tab("/")
  tab.point_at(css(".shop.shop-acme"), 40.0, 30.0)
  tab.pointer_down()
  tab.point_at(css(".map"), 360.0, 250.0)
  expect has_arrow(tab, "A new arrow", "loose")
  tab.pointer_up()
  expect tab.count(css(".arrow")) == 0

  tab.point_at(css(".shop.shop-acme"), 40.0, 30.0)
  tab.pointer_down()
  tab.point_at(css(".shop.shop-cedar"), 40.0, 30.0)
  tab.press("escape")
  tab.pointer_up()
  expect tab.count(css(".arrow")) == 0
}

test "a finger draws an arrow on a phone" {
  tab = open_tab("/")
  tab.resize(390, 900)
  tab.finger_down(css(".shop.shop-acme"), 40.0, 30.0)
  tab.finger_move(css(".shop.shop-cedar"), 40.0, 30.0)
  tab.finger_up()
  expect has_arrow(tab, "Acme watches Cedar", "pencil")
}

test "an arrow's head is at the rival, and its tail at the watcher" {
  tab = open_tab("/")
  drag(tab, "hexa", "cedar")

  // Hexa is at the far left of the ring, and Cedar at the far right.
  (tail, head) = (tab.bounding_box(css(".tail")), tab.bounding_box(css(".head")))
  (hexa, cedar) =
    (tab.bounding_box(css(".shop.shop-hexa")), tab.bounding_box(css(".shop.shop-cedar")))
  expect (tail.x - (hexa.x + hexa.width)).abs() < 20.0
  expect (head.x + head.width - cedar.x).abs() < 20.0
}

test "the keyboard draws an arrow without spending a pin" {
  tab = open_tab("/")
  type_arrow(tab, :folio, :acme)
  expect has_arrow(tab, "Folio watches Acme", "pencil") and tab.is_visible("0 pins")
}

test "the keyboard draws and rubs out every arrow that a drag can, and spends nothing" {
  set_time_limit(120s)
  tab = open_tab("/")
  watcher = each(Shop.all)
  if Int(watcher) % 2 == 1 { tab.press_in("Pin a price", "right") }
  storefront = css(".shop.shop-{watcher.name}")
  for rival in watcher.others() {
    type_arrow(tab, watcher, rival)
    expect tab.count(css(".arrow")) == 1
    expect has_arrow(tab, "{watcher.title} watches {rival.title}", "pencil")
    tab.press("shift+{rival.name[..1]}")
    expect tab.count(css(".arrow")) == 0
  }

  for other in [watcher.name[..1], "z", "ctrl+a", "alt+b", "meta+c", "delete", "end"] {
    tab.press_in(storefront, other)
    expect tab.count(css(".arrow")) == 0
  }

  expect tab.is_visible("0 pins")
}

test "the arrowheads at Folio don't overlap, on the player's map or in the answers" {
  tab = open_with_guesses(true_theory)
  tab.resize(each(1280, 390), 900)
  if each(false, true) { try_fix(tab, "Acme", "Doodle") }
  [gumbo, inky] = ["Gumbo", "Inky"].map(
    watcher => tab.bounding_box(css("[aria-label='{watcher} watches Folio'] .head"))
  ) else panic("there are two")
  expect (inky.x + inky.width / 2.0) - (gumbo.x + gumbo.width / 2.0) > 12.0
}
