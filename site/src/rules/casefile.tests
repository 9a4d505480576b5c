import json
import ./samples { bad_fix, good_fix, sample }

test "the same experiment is counted once" {
  var file = Casefile()
  for price in [100, 500, 100] { file.add_pin(Pin { shop: :acme, price }) }
  expect file.pins.map(pin => pin.price) == [100, 500]
}

test "a fix that fails leaves the case open, and one that holds closes it" {
  var file = Casefile()
  file.try_fix(sample, bad_fix)
  expect file.is_open() and file.failed_fixes == [bad_fix]
  file.try_fix(sample, good_fix)
  file.give_up()
  expect file.outcome == :solved(good_fix)
}

test "a casefile reads back as it was saved" (file: Casefile) {
  expect json.try_decode<Casefile>(json.encode(file)) == file
}

test "starting over makes a replay for good, unless the wipe is refused" {
  var file = Casefile()
  if each(true, false) { file.try_fix(sample, good_fix) } else { file.give_up() }
  first_try = copy file
  start_over(edit file, Casefile())
  expect file == first_try and not file.is_replay

  start_over(edit file, first_try)
  expect file.is_open() and file.is_replay
  file.try_fix(sample, good_fix)
  start_over(edit file, first_try)
  expect file.outcome == :solved(good_fix) and file.is_replay
}
