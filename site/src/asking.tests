// The questions before giving up and starting over: a no, a yes, and one that's left open.
import test_tabs { BrowserTab, css, open_tab, role, wait }
import ./steps/drawing { draw_true_map, tick }
import ./steps/guessing { guess }
import ./steps/playing {
  ask_to_give_up, ask_to_start_over, copied_lines, give_up, pin, progress, says_replay, start_over,
  tile, try_fix,
}
import ./steps/saving { put_save, save_of }

with test_tabs

test "giving up asks first, and then shows a fix and earns nothing" {
  tab = open_tab("/")
  draw_true_map(tab)
  ask_to_give_up(tab)
  tab.click("Keep trying")
  expect not tab.is_visible("The secret formulas")

  give_up(tab)
  wait(4s)
  expect tab.is_visible("The secret formulas") and tab.is_visible(role(:img, "0 of 3 stars"))
  expect tab.has_text(css(".remedy"), "One fix is to set Acme to 100% of Cedar.")
  expect tab.count(css(".headline.grounded")) == 1
}

test "the question warns of a replay, and cancelling it marks nothing" {
  tab = open_tab("/")
  try_fix(tab, "Acme", "Doodle")
  ask_to_start_over(tab)
  expect tab.has_text(css("dialog"), "Your next try will be marked as a replay.")
  tab.click("Cancel")
  expect tab.is_visible("Back to earth!") and not says_replay(tab)
  expect copied_lines(tab)[0] == "The Million Dollar Pencil, case 2B-1 ★★☆"
  expect tile(tab, "2B-1") == ("1", "2B-1, 2 of 3 stars", 2)
}

test "a stray click on Start over doesn't lose a case's stars" {
  tab = open_tab("/")
  try_fix(tab, "Acme", "Doodle")
  ask_to_start_over(tab)
  tab.press("escape")
  expect tab.is_visible(role(:img, "2 of 3 stars"))
}

test "a stray click on Start over doesn't lose the map of a case that was given up" {
  tab = open_tab("/")
  pin(tab, "Acme", "100")
  tick(tab, "Acme", ["Folio"])
  give_up(tab)
  ask_to_start_over(tab)
  tab.press("escape")
  expect progress(tab) == ["", "1 right, 0 wrong", "1 pin"]
}

test "going back with a question open gives up neither case" {
  tab = open_tab("/")
  tab.click("Case 2B-1")
  tab.click(role(:link, "2B-2, new"))
  ask_to_give_up(tab)
  expect tab.is_visible("Show me")
  tab.back()
  expect not tab.is_visible("Show me")
  tab.click("Case 2B-1")
  expect tab.is_visible(role(:link, "2B-1, new")) and tab.is_visible(role(:link, "2B-2, new"))
}

test "a question that was left open doesn't give up the game that another tab has begun since" {
  (one, another) = (open_tab("/"), open_tab("/"))
  pin(one, "Acme", "100")
  ask_to_give_up(one)
  try_fix(another, "Acme", "Doodle")
  start_over(another)
  pin(another, "Cedar", "100")
  one.click("Show me")
  expect one.is_visible("This case has changed in another tab, so nothing was given up.")
  wait(4s)
  for tab in [one, another] {
    expect tab.is_visible("1 pin") and says_replay(tab)
    expect not tab.is_visible("The secret formulas") and tab.is_visible("Fix a formula")
  }

  ask_to_give_up(one)
  one.click("Show me")
  expect one.is_visible("Here's what happened") and another.is_visible("The secret formulas")
}

test "a question that was left open doesn't wipe the game that another tab has begun since" {
  (one, another) = (open_tab("/"), open_tab("/"))
  try_fix(one, "Acme", "Doodle")
  ask_to_start_over(one)
  start_over(another)
  pin(another, "Acme", "100")
  one.click("Wipe it")
  expect another.is_visible("1 pin")
  expect one.is_visible("This case has changed in another tab, so nothing was wiped.")
}

test "saying yes in both tabs makes one replay, and neither complains" {
  (one, another) = (open_tab("/"), open_tab("/"))
  try_fix(one, "Acme", "Doodle")
  ask_to_start_over(one)
  start_over(another)
  one.click("Wipe it")
  expect says_replay(one) and one.count(css(".toast")) == 0
}

test "a wipe that's refused marks nothing, even if the save has gone" {
  tab = open_tab("/")
  pin(tab, "Acme", "100")
  earlier = save_of(tab)
  try_fix(tab, "Acme", "Doodle")
  ask_to_start_over(tab)
  put_save(tab, each(earlier, none))
  tab.click("Wipe it")
  expect tab.is_visible("This case has changed in another tab, so nothing was wiped.")
  expect not says_replay(tab)
}

type Question = giving_up | starting_over

// What another tab does while the question is open. `same_again` starts the case over, and plays it
// to just where it was.
type Detour = nothing | other_case | pin | draw | guess | failed_fix | solve | give_up | same_again

fn play_up_to(tab: BrowserTab, question: Question) {
  pin(tab, "Acme", "100")
  if question == :starting_over { try_fix(tab, "Acme", "Doodle") }
}

fn take_detour(tab: BrowserTab, question: Question, detour: Detour) {
  if detour == :nothing { return }
  if detour == :other_case {
    tab.visit("/?case=HB-3")
    pin(tab, "Etch", "5")
    return
  }

  if question == :starting_over or detour == :same_again {
    if question == :giving_up { try_fix(tab, "Acme", "Doodle") }
    start_over(tab)
  }

  match detour {
    :nothing | :other_case => {}
    :pin => pin(tab, "Cedar", "100")
    :draw => {
      pin(tab, "Acme", "100")
      tick(tab, "Acme", ["Folio"])
    }
    :guess => guess(tab, :doodle, :steady(209))
    :failed_fix => try_fix(tab, "Hexa", "Doodle")
    :solve => try_fix(tab, "Folio", "Doodle")
    :give_up => give_up(tab)
    :same_again => play_up_to(tab, question)
  }
}

test "a yes acts on the game that it was asked about, and on no other" {
  set_time_limit(120s)
  (question, detour, is_heard) = (each(Question.all), each(Detour.all), each(true, false))

  // In a replay, a game that's started over can come to look just like the last.
  (tab, another) = (open_tab("/"), open_tab("/", browser: "other"))
  give_up(tab)
  start_over(tab)
  play_up_to(tab, question)
  if question == :giving_up { ask_to_give_up(tab) } else { ask_to_start_over(tab) }

  put_save(another, save_of(tab))
  take_detour(another, question, detour)
  newer = save_of(another)
  put_save(tab, newer, is_heard: is_heard)
  tab.click(if question == :giving_up { "Show me" } else { "Wipe it" })

  is_same_game = detour is :nothing | :other_case
  expect tab.has_text(css("body"), "This case has changed in another tab") != is_same_game
  if is_same_game {
    expect tab.is_visible(if question == :giving_up { "Here's what happened" } else { "0 pins" })
  } else {
    expect save_of(tab) == newer
  }
}
