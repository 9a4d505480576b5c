import test_tabs { css, open_tab }
import ./steps/drawing { drag_arrow, has_arrow, tick }
import ./steps/guessing { open_with_guesses, true_theory }
import ./steps/playing { pin, try_fix }

with test_tabs

test "ticking a watcher draws its arrow, and unticking rubs it out" {
  tab = open_tab("/")
  pin(tab, "Acme", "100")
  tick(tab, "Acme", ["Folio"])
  expect has_arrow(tab, "Folio watches Acme", "pencil") and tab.is_visible("1 of 10 arrows drawn")
  tick(tab, "Acme", ["Folio"])
  expect tab.count(css(".arrow")) == 0 and tab.is_visible("0 of 10 arrows drawn")
}

test "a loop in the player's map is named and colored, whether or not it's true" {
  tab = open_tab("/")
  pin(tab, "Acme", "100")
  tick(tab, "Acme", ["Hexa", "Etch"])
  pin(tab, "Hexa", "100")
  tick(tab, "Hexa", ["Acme"])
  expect tab.texts(css(".board footer")) == ["Your map has 1 loop: Acme → Hexa → Acme"]
  expect has_arrow(tab, "Acme watches Hexa", "looped")
    and has_arrow(tab, "Hexa watches Acme", "looped")
  expect has_arrow(tab, "Etch watches Acme", "pencil")
}

test "a loop is counted even when each of its arrows is on a shorter one" {
  // This is the true loop, as it's drawn by someone who ticks all of its shops that moved.
  tab = open_tab("/")
  for (rival, watchers) in [
    ("Acme", ["Folio", "Gumbo"]),
    ("Folio", ["Acme", "Gumbo"]),
    ("Gumbo", ["Acme", "Folio"]),
  ] {
    pin(tab, rival, "1,000,000")
    tick(tab, rival, watchers)
  }

  expect tab.texts(css(".board footer")) == [
    "Your map has 5 loops: Acme → Folio → Acme · Acme → Gumbo → Acme · Folio → Gumbo → Folio · …",
  ]
}

test "an arrow's head is at the rival, and its tail at the watcher" {
  tab = open_tab("/")
  drag_arrow(tab, :hexa, :cedar)

  // Hexa is at the far left of the ring, and Cedar at the far right.
  (tail, head) = (tab.bounding_box(css(".tail")), tab.bounding_box(css(".head")))
  (hexa, cedar) =
    (tab.bounding_box(css(".shop.shop-hexa")), tab.bounding_box(css(".shop.shop-cedar")))
  expect (tail.x - (hexa.x + hexa.width)).abs() < 20.0
  expect (head.x + head.width - cedar.x).abs() < 20.0
}

test "the arrowheads at Folio don't overlap, on the player's map or in the answers" {
  tab = open_with_guesses(true_theory)
  tab.resize(each(1280, 390), 900)
  if each(false, true) { try_fix(tab, "Acme", "Doodle") }
  [gumbo, inky] = ["Gumbo", "Inky"].map(
    watcher => tab.bounding_box(css("[aria-label='{watcher} watches Folio'] .head"))
  ) else panic("there are two")
  expect (inky.x + inky.width / 2.0) - (gumbo.x + gumbo.width / 2.0) > 12.0
}
