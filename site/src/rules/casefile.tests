import json
import ./formula { Formula }
import ./samples { bad_fix, good_fix, sample }

test "the same experiment is counted once" {
  var file = Casefile()
  for price in [100, 500, 100] { file.add_pin(Pin { shop: :acme, price }) }
  expect file.pins.map(pin => pin.price) == [100, 500]
}

test "a fix that fails leaves the case open, and one that holds closes it" {
  var file = Casefile()
  file.try_fix(sample, bad_fix)
  expect file.is_open() and file.failed_fixes == [bad_fix]
  file.try_fix(sample, good_fix)
  _ = file.give_up(copy file)
  expect file.outcome == :solved(good_fix)
}

test "a casefile reads back as it was saved" (file: Casefile) {
  expect json.try_decode<Casefile>(json.encode(file)) == file
}

test "starting over makes a replay for good, unless the wipe is refused" {
  var file = Casefile()
  if each(true, false) { file.try_fix(sample, good_fix) } else { _ = file.give_up(copy file) }
  first_try = copy file
  expect not start_over(edit file, Casefile())
  expect file == first_try and not file.is_replay

  expect start_over(edit file, first_try)
  expect file.is_open() and file.is_replay

  // A second yes to the same question has nothing to wipe, and nothing to complain of.
  fresh = copy file
  expect start_over(edit file, first_try) and file == fresh
  file.try_fix(sample, good_fix)
  expect not start_over(edit file, first_try)
  expect file.outcome == :solved(good_fix) and file.is_replay
}

test "a guess replaces its shop's last guess and arrows, and rubbing it out leaves the arrows" {
  var file = Casefile()
  incoming = Link { watcher: :etch, rival: :cedar }
  file.set_arrow(incoming, true)
  file.write_guess(Guess { shop: :cedar, formula: :bot(83, :cheaper(:acme, :gumbo)) })
  file.write_guess(Guess { shop: :cedar, formula: :bot(90, :one(:doodle)) })
  expect file.theory.formula(:cedar) == Formula.bot(90, :one(:doodle))
  file.rub_out_guess(:cedar)
  expect file.theory == Theory()
  expect file.arrows == [incoming, Link { watcher: :cedar, rival: :doodle }]
  file.write_guess(Guess { shop: :cedar, formula: :steady(5) })
  expect file.arrows == [incoming]
}

test "a closed case's guesses are frozen until it's started over" (first: Guess, late: Guess) {
  var file = Casefile()
  file.write_guess(first)
  _ = file.give_up(copy file)
  closed = copy file
  file.write_guess(late)
  file.rub_out_guess(first.shop)
  expect file == closed
  expect start_over(edit file, closed)
  expect file.theory == Theory()
}

test "a yes about one replay does nothing to the next, though the two look alike" {
  var file = Casefile(is_replay: true)
  asked = copy file
  _ = file.give_up(asked)
  given_up = copy file
  expect start_over(edit file, given_up)
  expect file.is_untouched() and not file.give_up(asked) and file.is_open()

  expect file.give_up(copy file)
  expect not start_over(edit file, given_up)
  expect file.outcome == :revealed
}
