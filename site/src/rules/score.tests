import ./market { Pin }
import ./puzzle { keep }
import ./samples { bad_fix, good_fix, sample }

const backward = Link { watcher: :cedar, rival: :acme }

fn stars(arrows: [Link], pins: u8 = 0, failures: u8 = 0) -> List<Star> {
  puzzle = keep(sample) else panic("the sample is a puzzle")
  var file = Casefile()
  for arrow in arrows { file.set_arrow(arrow, true) }
  for price in 1..=Int(pins) { file.add_pin(Pin { shop: :acme, price }) }
  for _ in 0..failures { file.try_fix(sample, bad_fix) }
  expect count_stars(puzzle, file) == 0
  file.try_fix(sample, good_fix)
  Star.all.filter(star => earns(puzzle, file, star))
}

test "an arrow that's drawn backward is wrong, and its link is missed" {
  judged = judge_map(sample, sample.links()[1..] + [backward])
  expect judged.right.size == 10 and judged.wrong == [backward]
  expect judged.missed == [Link { watcher: :acme, rival: :cedar }]
}

test "the map's star needs every arrow and no others" {
  expect stars(sample.links().reversed()) == [:grounded, :mapped, :thrifty]
  expect stars(sample.links()[1..]) == [:grounded, :thrifty]
  expect stars(sample.links() + [backward]) == [:grounded, :thrifty]
}

test "the star for thrift needs the pins to be within the allowance, and no failed fix" {
  expect stars([], pins: 16) == [:grounded, :thrifty]
  expect stars([], pins: 17) == [:grounded]
  expect stars([], failures: each(1, 2)) == [:grounded]
}
