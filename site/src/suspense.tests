// What a tab shows and does while a trial plays.
import random
import test_tabs { BrowserTab, css, open_tab, role, wait }
import ./steps/drawing { has_arrow, tick, type_arrow }
import ./steps/guessing { guess_truly, no_telling, open_with_guesses, shown, true_theory }
import ./steps/playing {
  begin_trial, give_up, open_from_shelf, pin, progress, says_replay, start_over, tags, tile,
  try_fix,
}
import ./steps/saving { fall_behind }

with test_tabs

fn is_at_round(tab: BrowserTab, round: Int) -> Bool {
  tab.has_text(css(".listing"), "Round {round} ")
}

// Call this as a trial begins.
fn wait_for_round_62(tab: BrowserTab) {
  wait(170ms)
  expect is_at_round(tab, 62)
}

fn reach_round_62(shop: Str, rival: Str) -> BrowserTab {
  tab = open_tab("/")
  pin(tab, "Acme", "100")
  begin_trial(tab, shop, rival)
  wait_for_round_62(tab)
  tab
}

test "at round 62, a fix that will hold looks like one that won't, and moves wait for both" {
  (shop, rival) = each(("Acme", "Doodle"), ("Doodle", "Acme"))
  tab = reach_round_62(shop, rival)
  expect tab.texts(css("tbody button")) == ["Nobody", "Acme at $100"]
  expect tile(tab, "2B-1") == ("1 started", "2B-1, started", 0)

  tab.click("Pin a price")
  expect tab.is_visible("Round 3, with Acme pinned at $100") and tags(tab).starts_with("$100.00 ")
  expect tab.is_disabled("Pin it") and tab.is_disabled(role(:checkbox, "Folio watches Acme"))
  tab.type("Shop to pin", "Cedar")
  tab.press_in("Price to pin", "enter")
  type_arrow(tab, :folio, :acme)
  expect progress(tab) == ["", "0 drawn", "1 pin"]

  wait(4s)
  if shop == "Acme" {
    expect tab.has_text(css(".remedy"), "is then $5.35.")
      and tab.is_visible(role(:img, "2 of 3 stars"))
    expect progress(tab) == ["", "0 right, 0 wrong", "1 pin"]
    expect tile(tab, "2B-1") == ("1", "2B-1, 2 of 3 stars", 2)
  } else {
    expect progress(tab) == ["", "0 drawn", "1 pin, 1 failed"]
    type_arrow(tab, :folio, :acme)
    pin(tab, "Cedar", "100")
    expect has_arrow(tab, "Folio watches Acme", "pencil") and tab.is_visible("2 pins, 1 failed")
  }
}

test "no secret shows until the winning trial has played" {
  tab = open_tab("/")
  begin_trial(tab, "Acme", "Doodle")
  wait(2s)
  expect not tab.screen().contains("159%") and tab.count(css(".arrow")) == 0
  expect tab.count(css(".goals .lit")) == 0
  wait(2s)
  expect tab.count(css(".goals .lit")) == 2
  expect tab.screen().contains("159%") and tab.count(css(".arrow")) == 10
}

test "a fix off the loop fails, and its verdict waits for the chart" {
  tab = open_tab("/")
  begin_trial(tab, "Blotto", "Doodle")
  wait(1s)
  expect tab.is_disabled("Try this fix") and tab.count(css(".failures li")) == 0
  expect tab.texts(css(".brief")) == ["Blotto has a new formula. Will it hold?"]
  wait(3s)
  expect tab.texts(css(".failures li")) == ["Blotto at 100% of Doodle hit $999,999,999.99"]
  expect tab.has_text(css(".brief"), "It didn't hold.")
  expect tab.is_disabled("Try this fix") and tab.is_visible("You've tried this one.")
}

test "hidden prices wait for the verdict, and are hidden again in a replay" {
  tab = open_with_guesses(true_theory)
  try_fix(tab, "Hexa", "Doodle")
  tab.type("Shop to fix", "Acme")
  tab.type("Rival", "Doodle")
  tab.click("Cedar, with nobody pinned: fits")
  while_open = shown(tab)
  expect while_open[1] == no_telling
  tab.click("Close")

  tab.click("Try this fix")
  tab.click("Cedar, with nobody pinned: fits")
  wait(1s)
  expect shown(tab) == while_open
  wait(3s)
  expect shown(tab)[1..=3]
    == ["Every step agrees.", "Opening Acme $2.19 $2.19", "Round 1 Folio 159% of Acme $3.48 $3.48"]

  another = open_tab("/")
  start_over(another)
  guess_truly(another, [:cedar, :doodle, :folio, :gumbo])
  expect shown(tab) == while_open
}

test "guesses wait for any trial to play, so they don't give its result away" {
  tab = open_tab("/")
  guess_truly(tab, [:acme, :hexa])
  (shop, is_winning) = each(("Acme", true), ("Hexa", false))
  begin_trial(tab, shop, "Doodle")
  tab.click("Test a theory")
  expect tab.is_disabled("Write this guess") and tab.is_disabled("Rub out Acme's guess")
  expect tab.count(css(".guess")) == 0
  wait(4s)
  expect if is_winning {
    tab.count(css(".guess")) == 2
  } else {
    not tab.is_disabled("Write this guess")
  }
}

test "the mouse neither draws nor rubs out an arrow until a trial has played" {
  tab = open_tab("/")
  type_arrow(tab, :hexa, :cedar)
  begin_trial(tab, "Acme", each("Doodle", "Gumbo"))
  tab.point_at(css(".shop.shop-folio"), 40.0, 30.0)
  tab.pointer_down()
  tab.point_at(css(".shop.shop-acme"), 40.0, 30.0)
  expect not has_arrow(tab, "A new arrow", "loose")
  tab.pointer_up()
  tab.click(css(".arrow .head"))
  expect tab.count(css(".erasable")) == 0 and tab.count(css(".arrow")) == 1
  expect has_arrow(tab, "Hexa watches Cedar", "pencil")
  wait(4s)
  expect tab.is_visible("1 of 10 arrows drawn")
}

test "a fix that fails counts from the moment that it's tried" {
  tab = reach_round_62("Doodle", "Acme")
  expect open_tab("/").is_visible("1 pin, 1 failed")
  tab.reload()
  expect tab.is_visible("1 pin, 1 failed")
}

test "a reload in the middle of a trial keeps its result" {
  tab = open_tab("/")
  begin_trial(tab, "Acme", "Doodle")
  wait(500ms)
  tab.reload()
  expect tab.is_visible("Back to earth!")
}

test "leaving in the middle of a trial doesn't carry it into the next case" {
  tab = open_tab("/")
  begin_trial(tab, "Acme", "Doodle")
  tab.click("Case 2B-1")
  tab.click(role(:link, "2B-2, new"))
  wait(4s)
  expect tab.has_text(css(".listing"), "Round 60") and tab.is_visible("Pin it")
}

test "leaving a case ends its trial, so Back shows the result at once" {
  (shop, rival) = each(("Acme", "Doodle"), ("Doodle", "Acme"))
  tab = reach_round_62(shop, rival)
  open_from_shelf(tab, "2B-2")
  tab.back()
  expect is_at_round(tab, 100)
  if shop == "Acme" {
    expect tab.is_visible("Back to earth!") and tab.has_text(css(".remedy"), "is then $5.35.")
  } else {
    expect tab.has_text(css(".brief"), "It didn't hold.") and tab.is_visible("1 pin, 1 failed")
  }
}

test "a tab catches up with another's pins when its trial ends" {
  tab = reach_round_62("Doodle", "Acme")
  another = open_tab("/")
  pin(another, "Cedar", "100")
  expect progress(another)[2] == "2 pins, 1 failed"
  wait(2s)
  expect progress(tab)[2] == "1 pin"
    and tab.texts(css("tbody button")) == ["Nobody", "Acme at $100"]

  wait(2s)
  expect progress(tab)[2] == "2 pins, 1 failed"
  expect tab.texts(css("tbody button")) == ["Nobody", "Acme at $100", "Cedar at $100"]
  expect tab.texts(css(".failures li")) == ["Doodle at 100% of Acme hit $999,999,999.99"]
}

test "earlier failures and the form's advice go while a trial plays" {
  tab = open_tab("/")
  try_fix(tab, "Hexa", "Doodle")
  begin_trial(tab, "Doodle", "Acme")
  tab.type("Percentage", "49")
  expect progress(tab)[2] == "0 pins" and tab.count(css(".failures li, .advice")) == 0
  expect tab.is_visible("The bots are repricing…") and tab.is_disabled("Give up and see the answer")
  wait(4s)
  expect progress(tab)[2] == "0 pins, 2 failed" and tab.count(css(".failures li, .advice")) == 3
}

test "giving up shows the answers at once, while the chart still plays their fix" {
  tab = open_tab("/")
  has_failed = each(false, true)
  if has_failed { try_fix(tab, "Hexa", "Doodle") }
  give_up(tab)
  wait_for_round_62(tab)
  expect tab.has_text(css(".brief"), "Will it hold?") and tab.is_visible("The secret formulas")
  expect tab.texts(css(".remedy")) == [
    "One fix is to set Acme to 100% of Cedar. The highest price in the scored rounds is then $4.43.",
  ]
  expect progress(tab)[2] == "0 pins"

  wait(4s)
  expect is_at_round(tab, 100)
    and tab.has_text(css(".brief"), "It held, through every scored round.")
  expect progress(tab)[2] == if has_failed { "0 pins, 1 failed" } else { "0 pins" }
}

test "a tab that hasn't heard of a win plays the winner's fix, and holds back its verdict" {
  winner = open_tab("/", browser: "other")
  try_fix(winner, "Folio", "Doodle")
  tab = open_tab("/")
  fall_behind(tab, winner)
  begin_trial(tab, "Hexa", "Doodle")
  wait_for_round_62(tab)
  expect tab.texts(css(".brief")) == ["Folio has a new formula. Will it hold?"]
  expect tab.count(css(".verdict")) == 0

  wait(4s)
  expect tab.texts(css(".remedy"))
    == ["You set Folio to 100% of Doodle. The highest price in the scored rounds is then $3.36."]
  expect progress(tab)[2] == "0 pins"
}

test "another tab's fix that comes during the opening climb waits for the climb to end" {
  (shop, result) = each(("Acme", "It held"), ("Hexa", "It didn't hold"))
  (tab, another) = (open_tab("/"), open_tab("/"))
  expect not tab.is_disabled("Pin it")
  begin_trial(another, shop, "Doodle")
  wait(1s)
  expect tab.has_text(css(".brief"), "Will it hold?") and tab.is_disabled("Pin it")
  expect progress(tab)[2] == "0 pins"
  wait(1.5s)
  expect is_at_round(tab, 100) and tab.has_text(css(".brief"), result)
}

// Gives all that a tab shows, but for the rival in its fix and the prices of its trial. Those are
// in the ticker, and on the map while that follows the chart.
fn all_but_prices(tab: BrowserTab, rival: Str) -> List<Text> {
  shows_experiment = tab.has_text(css(".caption"), "Round 3,")
  prices = tab.texts(css(".ticker p"))
  tab.screen()
    .lines()
    .filter(line => not prices.has(line) and (shows_experiment or not line.contains("[Hexa ")))
    .map(line => line.replace("<Rival: \"{rival.lower_ascii()}\"", ""))
}

type Move = lab | workshop | study | shelf | working | link | choose | draw | pin | fix | elsewhere

fn make(tab: BrowserTab, move: Move, browser: Str) {
  if tab.count(css("dialog")) > 0 { tab.press("escape") }
  match move {
    :lab => tab.click("Pin a price")
    :workshop => tab.click("Fix a formula")
    :study => tab.click("Test a theory")
    :shelf => tab.click("Case 2B-1")
    :working => tab.click("Folio, with Acme pinned at $100: fits")
    :link => if tab.count(css("tbody .link")) > 0 { tab.click("Nobody") }
    :choose => tab.press_in(css(".shop.shop-cedar"), "enter")
    :draw => type_arrow(tab, :etch, :inky)
    :pin => {
      tab.click("Pin a price")
      tab.press_in("Price to pin", "enter")
    }
    :fix => {
      tab.click("Fix a formula")
      tab.press_in("Percentage", "enter")
    }

    // The other tab knows the result, and does what that allows.
    :elsewhere => {
      another = open_tab("/", browser: browser)
      if another.is_visible("Start this case over") {
        start_over(another)
      } else {
        give_up(another)
      }

      another.close()
    }
  }
}

test "whatever is done while a trial plays, its tab is the same whether or not it will hold" {
  set_time_limit(120s)
  seed = each(1, 2, 3)
  rivals = ["Doodle", "Gumbo"]
  tabs = rivals.map(rival => open_tab("/", browser: rival))
  for tab in tabs {
    if seed == 2 { try_fix(tab, "Hexa", "Doodle") }
    pin(tab, "Acme", "100")
    tick(tab, "Acme", ["Hexa"])
    guess_truly(tab, [:folio])
    tab.click("Pin a price")
    tab.type("Price to pin", "7")
  }

  for i, tab in tabs { begin_trial(tab, "Acme", rivals[i]) }
  var rng = random.new(seed)
  for move in rng.sample(Move.all, Move.all.size) {
    for i, tab in tabs { make(tab, move, rivals[i]) }
    expect all_but_prices(tabs[0], rivals[0]) == all_but_prices(tabs[1], rivals[1])
    expect tabs[0].has_text(css(".brief"), "Will it hold?")
    expect progress(tabs[0]) == ["", "2 drawn", "1 pin"]
    wait(250ms)
  }

  // The first held and has been started over since, and the second failed and has been given up.
  wait(1s)
  expect says_replay(tabs[0]) and tabs[1].has_text(css(".goals"), "failed")
}
