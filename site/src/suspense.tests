// What a tab shows and does while a trial plays.
import test_tabs { BrowserTab, css, open_tab, role, wait }
import ./playing { has_arrow, pin, tags }

with test_tabs

fn begin_trial(tab: BrowserTab, shop: Str, rival: Str) {
  tab.click("Fix a formula")
  tab.type("Shop to fix", shop)
  tab.type("Rival", rival)
  tab.click("Try this fix")
}

// Gives what the tile of 2B-1 shows, what a screen reader calls it, and how many stars are lit.
fn tile(tab: BrowserTab) -> (List<Text>, Text, Int) {
  tab.click("Case 2B-1")
  link = css(".cases a[href='?case=2B-1']")
  found = (tab.texts(link), tab.name_of(link), tab.count(css(".cases .lit")))
  tab.click("Close")
  found
}

fn reach_round_62(shop: Str, rival: Str) -> BrowserTab {
  tab = open_tab("/")
  pin(tab, "Acme", "100")
  begin_trial(tab, shop, rival)
  wait(170ms)
  expect tab.has_text(css(".listing"), "Round 62")
  tab
}

test "at round 62, a fix that will hold looks like one that won't, and moves wait for both" {
  (shop, rival) = each(("Acme", "Doodle"), ("Doodle", "Acme"))
  tab = reach_round_62(shop, rival)
  expect tab.texts(css("tbody button")) == ["Nobody", "Acme at $100"]
  expect tile(tab) == (["1 started"], "2B-1, started", 0)

  tab.click("Pin a price")
  expect tab.is_visible("Round 3, with Acme pinned at $100") and tags(tab).starts_with("$100.00 ")
  expect tab.is_disabled("Pin it") and tab.is_disabled(role(:checkbox, "Folio watches Acme"))
  tab.type("Shop to pin", "Cedar")
  tab.press_in("Price to pin", "enter")
  tab.press_in(css(".shop.shop-folio"), "a")
  expect tab.texts(css(".goals .progress")) == ["", "0 drawn", "1 pin"]

  wait(4s)
  if shop == "Acme" {
    expect tab.has_text(css(".remedy"), "is then $5.35.")
      and tab.is_visible(role(:img, "2 of 3 stars"))
    expect tab.texts(css(".goals .progress")) == ["", "0 right, 0 wrong", "1 pin"]
    expect tile(tab) == (["1"], "2B-1, 2 of 3 stars", 2)
  } else {
    expect tab.texts(css(".goals .progress")) == ["", "0 drawn", "1 pin, 1 failed"]
    tab.press_in(css(".shop.shop-folio"), "a")
    pin(tab, "Cedar", "100")
    expect has_arrow(tab, "Folio watches Acme", "pencil") and tab.is_visible("2 pins, 1 failed")
  }
}

test "a fix that fails counts from the moment that it's tried" {
  tab = reach_round_62("Doodle", "Acme")
  expect open_tab("/").is_visible("1 pin, 1 failed")
  tab.reload()
  expect tab.is_visible("1 pin, 1 failed")
}
