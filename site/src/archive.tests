import json
import test_tabs { open_tab, role, wait }
import ./rules/dealer
import ./rules/market { Pin }
import ./rules/repair { Fix }
import ./rules/shop { Link, Shop }
import ./steps/drawing { has_arrow, tick }
import ./steps/guessing { guess, guesses }
import ./steps/playing { give_up, pin, progress, says_replay, start_over, try_fix }
import ./steps/saving { fall_behind, open_with_save, put_save, save_of, save_with, write_save }

with test_tabs

test "pins, arrows and failed fixes outlast a reload" {
  tab = open_tab("/")
  pin(tab, "Acme", "100")
  tick(tab, "Acme", ["Folio"])
  try_fix(tab, "Hexa", "Doodle")
  tab.reload()
  expect progress(tab) == ["", "1 drawn", "1 pin, 1 failed"]
  expect tab.is_visible("Round 3, with Acme pinned at $100")
  expect has_arrow(tab, "Folio watches Acme", "pencil")
}

test "each case has its own file, and the page reopens at the one last played" {
  tab = open_tab("/?case=HB-3")
  pin(tab, "Etch", "5")
  tab.visit("/?case=2B-1")
  expect tab.is_visible("0 pins")
  expect open_tab("/").is_visible("Round 3, with Etch pinned at $5")
}

test "two tabs add to one file, and both see it close" {
  (one, another) = (open_tab("/"), open_tab("/"))
  pin(one, "Acme", "100")
  pin(another, "Folio", "100")
  tick(one, "Acme", ["Folio"])
  tick(another, "Folio", ["Inky"])
  expect progress(one) == ["", "2 drawn", "2 pins"]
  try_fix(one, "Acme", "Doodle")
  expect another.is_visible("Back to earth!")

  start_over(one)
  expect another.is_visible("0 pins") and another.is_visible("Round 3, with nobody pinned")
}

test "starting over wipes no other case" {
  tab = open_tab("/?case=HB-3")
  pin(tab, "Etch", "5")
  tab.visit("/?case=2B-1")
  try_fix(tab, "Acme", "Doodle")
  start_over(tab)
  tab.reload()
  expect tab.is_visible("0 pins")
  tab.visit("/?case=HB-3")
  expect tab.is_visible("Round 3, with Etch pinned at $5")
}

test "a tab that hasn't heard of a win can't change the closed case" {
  winner = open_tab("/", browser: "other")
  pin(winner, "Acme", "100")
  try_fix(winner, "Acme", "Doodle")

  tab = open_tab("/")
  pin(tab, "Acme", "100")
  fall_behind(tab, winner)
  match each("pin", "draw", "guess", "fix", "give up") {
    "pin" => pin(tab, "Folio", "1")
    "draw" => tick(tab, "Acme", ["Folio"])
    "guess" => guess(tab, :folio, :bot(159, :one(:acme)))
    "fix" => try_fix(tab, "Hexa", "Doodle")
    else => give_up(tab)
  }

  wait(4s)
  expect save_of(tab) == save_of(winner)
  expect tab.is_visible("Back to earth!")
}

test "ticking an arrow in a tab that's behind doesn't rub it out" {
  ahead = open_tab("/", browser: "other")
  pin(ahead, "Acme", "100")
  tick(ahead, "Acme", ["Folio"])

  tab = open_tab("/")
  pin(tab, "Acme", "100")
  fall_behind(tab, ahead)
  tick(tab, "Acme", ["Folio"])
  expect has_arrow(tab, "Folio watches Acme", "pencil")
}

test "guessing in a tab that's behind keeps the guesses that it hasn't shown" {
  ahead = open_tab("/", browser: "other")
  guess(ahead, :doodle, :steady(209))
  guess(ahead, :etch, :steady(5))

  tab = open_tab("/")
  guess(tab, :etch, :steady(5))
  fall_behind(tab, ahead)
  if each(true, false) {
    guess(tab, :etch, :steady(6))
    expect guesses(tab) == ["Doodle always $2.09", "Etch always 6¢"]
  } else {
    tab.click("Rub out Etch's guess")
    expect guesses(tab) == ["Doodle always $2.09"]
  }
}

type Stage = playing | solved | given_up
type Move = pin | draw | rub_out | fix | give_up | start_over

// A game of the first case, with a pin of Acme, and an arrow to it from this watcher.
fn game_at(stage: Stage, watcher: Shop) -> Casefile {
  puzzle = dealer.deal(cases.first_case)
  var file = Casefile()
  file.add_pin(Pin { shop: :acme, price: 100 + Int(watcher) })
  file.set_arrow(Link { watcher, rival: :acme }, true)
  file.try_fix(puzzle.market, Fix { shop: :hexa, percent: 100, watch: :one(watcher) })
  if stage == :solved { file.try_fix(puzzle.market, puzzle.fix) }
  if stage == :given_up { _ = file.give_up(copy file) }
  file
}

test "no move in a tab that's behind loses work that it hasn't shown, or does its own opposite" {
  set_time_limit(120s)
  (move, stage) = (each(Move.all), each(Stage.all))
  if (move == :start_over) == (stage == :playing) { return }
  (shown, newer) = (game_at(stage, :etch), game_at(each(Stage.all), :folio))

  tab = open_with_save(save_with(shown))
  put_save(tab, save_with(newer), is_heard: false)
  match move {
    :pin => pin(tab, "Inky", "1")
    :draw => tick(tab, "Acme", ["Folio"])
    :rub_out => tick(tab, "Acme", ["Etch"])
    :fix => try_fix(tab, "Hexa", "Doodle")
    :give_up => give_up(tab)
    :start_over => start_over(tab)
  }

  kept = json.decode<Archive>(save_of(tab) else "").files["2B-1"]
  expect kept.arrows == newer.arrows
  expect kept.pins.starts_with(newer.pins) and kept.failed_fixes.starts_with(newer.failed_fixes)
  expect newer.is_open() or kept == newer
  expect not kept.is_replay
}

// The page wrote this before it marked replays.
const save_before_replays = `{"files":{"2B-1":{"pins":[],"arrows":[],"failed_fixes":[],"outcome":{"solved":{"shop":"acme","percent":100,"watch":{"one":"doodle"}}}},"HB-3":{"pins":[{"shop":"etch","price":500}],"arrows":[],"failed_fixes":[],"outcome":"open"}},"latest":{"grade":"medium","number":3}}`

test "an old save opens with all its work, and has no replay until a case is started over" {
  tab = open_with_save(save_before_replays)
  expect tab.is_visible("Case HB-3") and not says_replay(tab)
  tab.visit("/?case=2B-1")
  expect tab.is_visible(role(:img, "2 of 3 stars")) and not says_replay(tab)
  start_over(tab)
  expect says_replay(tab)
  tab.visit("/?case=HB-3")
  expect tab.is_visible("Round 3, with Etch pinned at $5") and not says_replay(tab)
}

// The page wrote this before it had theories.
const save_before_theories = `{"files":{"2B-1":{"pins":[{"shop":"acme","price":10000}],"arrows":[],"failed_fixes":[],"outcome":"open","is_replay":true}},"latest":{"grade":"soft","number":1}}`

test "a save from before theories opens with all its work, and no guesses" {
  tab = open_with_save(save_before_theories)
  expect tab.is_visible("Round 3, with Acme pinned at $100")
  expect says_replay(tab) and guesses(tab).is_empty()
}

test "a damaged save is set aside" {
  tab = open_tab("/")
  damaged =
    each(`{"files":{"2B-1":{"pins":[{"shop":"acme","price":0}]}}}`, `{"files":7}`, `{"files":{"2B`)
  put_save(tab, damaged)
  tab.reload()
  pin(tab, "Acme", "100")
  expect tab.is_visible("1 pin")
  expect tab.stored_keys(:local).any(key => tab.stored(:local, key) == damaged)
}

test "one damaged case loses no other, and its own text is kept" {
  tab = open_tab("/")
  try_fix(tab, "Acme", "Doodle")
  tab.click("Next case")
  pin(tab, "Etch", "5")
  whole = save_of(tab) else panic("it has saved")
  damaged = whole.replace(`"price":500`, `"price":0`)
  put_save(tab, damaged)
  tab.reload()
  expect tab.is_visible("Case 2B-2") and tab.is_visible("0 pins")

  pin(tab, "Acme", "100")
  tab.visit("/?case=2B-1")
  expect tab.is_visible("Back to earth!")
  expect tab.stored_keys(:local).any(key => tab.stored(:local, key) == damaged)
}

// Each of these is JSON, and is neither a casefile nor a case.
const damage: List<Text> = [
  "null",
  "7",
  `"open"`,
  "[]",
  `{"pins":{}}`,
  `{"pins":[{"shop":"zebra","price":1}]}`,
  `{"arrows":[{"watcher":"acme","rival":"acme"}]}`,
  `{"failed_fixes":[{"shop":"acme","percent":201}]}`,
  `{"outcome":"paused"}`,
  `{"outcome":"paused","is_replay":false}`,
  `{"is_replay":"maybe"}`,
  `{"theory":{"formulas":[null]}}`,
  `{"theory":{"formulas":[{"bot":[100,{"one":"acme"}]},null,null,null,null,null,null,null,null]}}`,
]

test "damage to any part of a save costs only that part" (
  parts: List<(Casefile, Bool)>,
  latest: Case?,
  kind: u8,
) {
  broken = damage[Int(kind) % damage.size]
  var written = List<(Text, Text)>(), expected = Archive { latest: latest else cases.first_case }
  for i, case in cases.all_cases() {
    (file, is_whole) = parts.get(i) else break
    written.push((case.name(), if is_whole { json.encode(file) } else { broken }))
    if is_whole { expected.files[case.name()] = file }
  }

  latest_text = if latest is some(case) { json.encode(case) } else { broken }
  expect read_archive(write_save(written, latest: latest_text)) == expected
}

test "damage to a replay's work leaves it a replay" {
  tab = open_tab("/")
  try_fix(tab, "Acme", "Doodle")
  start_over(tab)
  pin(tab, "Etch", "5")
  whole = save_of(tab) else panic("it has saved")
  put_save(tab, whole.replace(`"price":500`, `"price":0`))
  tab.reload()
  expect tab.is_visible("0 pins") and says_replay(tab)
  pin(tab, "Acme", "100")
  tab.reload()
  expect tab.is_visible("1 pin") and says_replay(tab)
}

test "the game can be played when nothing can be saved" {
  tab = open_tab("/")
  tab.set_storage_full(true)
  pin(tab, "Acme", "100")
  tick(tab, "Acme", ["Folio"])
  expect progress(tab) == ["", "1 drawn", "1 pin"]
  try_fix(tab, "Acme", "Doodle")
  expect tab.is_visible("Back to earth!")
}
