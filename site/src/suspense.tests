// What a tab shows and does while a trial plays.
import random
import test_tabs { BrowserTab, css, open_tab, role, wait }
import ./steps/drawing { has_arrow, tick, type_arrow }
import ./steps/guessing { guess_truly }
import ./steps/playing {
  begin_trial, give_up, pin, progress, says_replay, start_over, tags, tile, try_fix,
}

with test_tabs

fn reach_round_62(shop: Str, rival: Str) -> BrowserTab {
  tab = open_tab("/")
  pin(tab, "Acme", "100")
  begin_trial(tab, shop, rival)
  wait(170ms)
  expect tab.has_text(css(".listing"), "Round 62")
  tab
}

test "at round 62, a fix that will hold looks like one that won't, and moves wait for both" {
  (shop, rival) = each(("Acme", "Doodle"), ("Doodle", "Acme"))
  tab = reach_round_62(shop, rival)
  expect tab.texts(css("tbody button")) == ["Nobody", "Acme at $100"]
  expect tile(tab, "2B-1") == ("1 started", "2B-1, started", 0)

  tab.click("Pin a price")
  expect tab.is_visible("Round 3, with Acme pinned at $100") and tags(tab).starts_with("$100.00 ")
  expect tab.is_disabled("Pin it") and tab.is_disabled(role(:checkbox, "Folio watches Acme"))
  tab.type("Shop to pin", "Cedar")
  tab.press_in("Price to pin", "enter")
  type_arrow(tab, :folio, :acme)
  expect progress(tab) == ["", "0 drawn", "1 pin"]

  wait(4s)
  if shop == "Acme" {
    expect tab.has_text(css(".remedy"), "is then $5.35.")
      and tab.is_visible(role(:img, "2 of 3 stars"))
    expect progress(tab) == ["", "0 right, 0 wrong", "1 pin"]
    expect tile(tab, "2B-1") == ("1", "2B-1, 2 of 3 stars", 2)
  } else {
    expect progress(tab) == ["", "0 drawn", "1 pin, 1 failed"]
    type_arrow(tab, :folio, :acme)
    pin(tab, "Cedar", "100")
    expect has_arrow(tab, "Folio watches Acme", "pencil") and tab.is_visible("2 pins, 1 failed")
  }
}

test "a fix that fails counts from the moment that it's tried" {
  tab = reach_round_62("Doodle", "Acme")
  expect open_tab("/").is_visible("1 pin, 1 failed")
  tab.reload()
  expect tab.is_visible("1 pin, 1 failed")
}

// Gives all that a tab shows, but for the rival in its fix and the prices of its trial. Those are
// in the ticker, and on the map while that follows the chart.
fn all_but_prices(tab: BrowserTab, rival: Str) -> List<Text> {
  shows_experiment = tab.has_text(css(".caption"), "Round 3,")
  prices = tab.texts(css(".ticker p"))
  tab.screen()
    .lines()
    .filter(line => not prices.has(line) and (shows_experiment or not line.contains("[Hexa ")))
    .map(line => line.replace("<Rival: \"{rival.lower_ascii()}\"", ""))
}

type Move = lab | workshop | study | shelf | working | link | choose | draw | pin | fix | elsewhere

fn make(tab: BrowserTab, move: Move, browser: Str) {
  if tab.count(css("dialog")) > 0 { tab.press("escape") }
  match move {
    :lab => tab.click("Pin a price")
    :workshop => tab.click("Fix a formula")
    :study => tab.click("Test a theory")
    :shelf => tab.click("Case 2B-1")
    :working => tab.click("Folio, with Acme pinned at $100: fits")
    :link => if tab.count(css("tbody .link")) > 0 { tab.click("Nobody") }
    :choose => tab.press_in(css(".shop.shop-cedar"), "enter")
    :draw => type_arrow(tab, :etch, :inky)
    :pin => {
      tab.click("Pin a price")
      tab.press_in("Price to pin", "enter")
    }
    :fix => {
      tab.click("Fix a formula")
      tab.press_in("Percentage", "enter")
    }

    // The other tab knows the result, and does what that allows.
    :elsewhere => {
      another = open_tab("/", browser: browser)
      if another.is_visible("Start this case over") {
        start_over(another)
      } else {
        give_up(another)
      }

      another.close()
    }
  }
}

test "whatever is done while a trial plays, its tab is the same whether or not it will hold" {
  set_time_limit(120s)
  seed = each(1, 2, 3)
  rivals = ["Doodle", "Gumbo"]
  tabs = rivals.map(rival => open_tab("/", browser: rival))
  for tab in tabs {
    if seed == 2 { try_fix(tab, "Hexa", "Doodle") }
    pin(tab, "Acme", "100")
    tick(tab, "Acme", ["Hexa"])
    guess_truly(tab, [:folio])
    tab.click("Pin a price")
    tab.type("Price to pin", "7")
  }

  for i, tab in tabs { begin_trial(tab, "Acme", rivals[i]) }
  var rng = random.new(seed)
  for move in rng.sample(Move.all, Move.all.size) {
    for i, tab in tabs { make(tab, move, rivals[i]) }
    expect all_but_prices(tabs[0], rivals[0]) == all_but_prices(tabs[1], rivals[1])
    expect tabs[0].has_text(css(".brief"), "Will it hold?")
    expect progress(tabs[0]) == ["", "2 drawn", "1 pin"]
    wait(250ms)
  }

  // The first held and has been started over since, and the second failed and has been given up.
  wait(1s)
  expect says_replay(tabs[0]) and tabs[1].has_text(css(".goals"), "failed")
}

test "the mouse neither draws nor rubs out an arrow until a trial has played" {
  tab = open_tab("/")
  type_arrow(tab, :hexa, :cedar)
  begin_trial(tab, "Acme", each("Doodle", "Gumbo"))
  tab.point_at(css(".shop.shop-folio"), 40.0, 30.0)
  tab.pointer_down()
  tab.point_at(css(".shop.shop-acme"), 40.0, 30.0)
  expect not has_arrow(tab, "A new arrow", "loose")
  tab.pointer_up()
  tab.click(css(".arrow .head"))
  expect tab.count(css(".erasable")) == 0 and tab.count(css(".arrow")) == 1
  expect has_arrow(tab, "Hexa watches Cedar", "pencil")
  wait(4s)
  expect tab.is_visible("1 of 10 arrows drawn")
}
