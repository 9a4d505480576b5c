import test_tabs { css, open_tab }
import ./rules/formula { Formula }
import ./steps/guessing {
  guess, guess_truly, no_telling, open_with_guesses, shown, totals, working_of,
}
import ./steps/playing { give_up, pin, start_over, try_fix }
import ./steps/saving { save_of }

with test_tabs

test "a working has the real prices beside the predicted ones, and looking changes nothing" {
  tab = open_tab("/")
  pin(tab, "Acme", "1,000,000")
  guess(tab, :folio, :bot(160, :one(:acme)))
  saved = save_of(tab)
  tab.click("Folio, with Acme pinned at $1,000,000: missed, predicted $1,600,000.00")
  expect tab.texts(css(".working thead th")) == ["Step", "Predicted", "Real"]
  expect shown(tab) == [
    "Folio, with Acme pinned at $1,000,000. Your theory predicts $1,600,000.00, but the real price is $1,590,000.00.",
    "It first goes wrong at Folio, in round 3.",
    "Round 2 Acme pinned $1,000,000.00 $1,000,000.00",
    "Round 3 Folio differs 160% of Acme $1,600,000.00 $1,590,000.00",
  ]

  tab.click("Close")
  expect tab.is_visible("1 pin") and totals(tab) == "0 fit, 1 missed, 16 unknown"
  expect saved is not none and save_of(tab) == saved
}

test "a guess that's mended in another tab loses its mark" {
  (one, another) = (open_tab("/"), open_tab("/"))
  guess(one, :doodle, :steady(210))
  one.click("Doodle, with nobody pinned: missed, predicted $2.10")
  expect shown(one)[1..] == [
    "It first goes wrong at Doodle, in round 3.",
    "Round 3 Doodle differs always $2.10 $2.10 $2.09",
  ]

  guess(another, :doodle, :steady(209))
  expect shown(one)[1..] == ["Every step agrees.", "Round 3 Doodle always $2.09 $2.09 $2.09"]
}

test "a tripwire whose threshold is too low goes wrong at its own shop" {
  tab = open_tab("/")
  guess(tab, :blotto, :bot(133, :spike(:folio, :cedar, 100_000)))
  pin(tab, "Cedar", "1,000.01")
  expect working_of(tab, "Blotto, with Cedar pinned at $1,000.01: missed, predicted $1,330.01")[1..]
    == [
      "It first goes wrong at Blotto, in round 3.",
      "Round 2 Cedar pinned $1,000.01 $1,000.01",
      "Round 3 Blotto differs 133% of Folio, or of Cedar while that's over $1,000 $1,330.01 $7.00",
    ]
}

test "a miss's working leads back to the guess that's at fault" {
  tab = open_tab("/")
  pin(tab, "Acme", "1,000,000")
  guess(tab, :folio, :bot(160, :one(:acme)))
  guess_truly(tab, [:gumbo, :acme, :doodle])
  tab.click("Pinned")
  mark = "Gumbo, with Acme pinned at $1,000,000: missed, predicted $1,584,000.00"
  expect working_of(tab, mark) == [
    "Gumbo, with Acme pinned at $1,000,000. Your theory predicts $1,584,000.00, but the real price is $1,574,100.00.",
    no_telling,
    "Round 1 Acme pinned $1,000,000.00 $1,000,000.00",
    "Round 2 Folio 160% of Acme $1,600,000.00 hidden",
    "Round 3 Gumbo differs 99% of Folio $1,584,000.00 $1,574,100.00",
  ]

  try_fix(tab, "Acme", "Doodle")
  expect working_of(tab, mark)[1..] == [
    "It first goes wrong at Folio, in round 2.",
    "Round 1 Acme pinned $1,000,000.00 $1,000,000.00",
    "Round 2 Folio differs 160% of Acme $1,600,000.00 $1,590,000.00",
    "Round 3 Gumbo differs 99% of Folio $1,584,000.00 $1,574,100.00",
  ]
}

test "two errors that cancel still fit, and show only once the case has closed" {
  tab = open_tab("/")
  pin(tab, "Acme", "1,000,000")
  guess(tab, :folio, :bot(99, :one(:acme)))
  guess(tab, :gumbo, :bot(159, :one(:folio)))
  mark = "Gumbo, with Acme pinned at $1,000,000: fits"
  expect working_of(tab, mark)[1..] == [
    no_telling,
    "Round 1 Acme pinned $1,000,000.00 $1,000,000.00",
    "Round 2 Folio 99% of Acme $990,000.00 hidden",
    "Round 3 Gumbo 159% of Folio $1,574,100.00 $1,574,100.00",
  ]

  try_fix(tab, "Acme", "Doodle")
  expect working_of(tab, mark) == [
    "Gumbo, with Acme pinned at $1,000,000. Your theory predicts $1,574,100.00, which fits.",
    "It first goes wrong at Folio, in round 2.",
    "Round 1 Acme pinned $1,000,000.00 $1,000,000.00",
    "Round 2 Folio differs 99% of Acme $990,000.00 $1,590,000.00",
    "Round 3 Gumbo 159% of Folio $1,574,100.00 $1,574,100.00",
  ]
}

test "every shop that differs in the earliest round is named" {
  tab = open_tab("/")
  guess_truly(tab, [:cedar, :folio])
  guess(tab, :doodle, :steady(210))
  guess(tab, :gumbo, :bot(100, :one(:folio)))
  give_up(tab)
  expect working_of(tab, "Cedar, with nobody pinned: missed, predicted $1.74")[1..] == [
    "It first goes wrong at Doodle and Gumbo, in round 2.",
    "Opening Acme $2.19 $2.19",
    "Round 1 Folio 159% of Acme $3.48 $3.48",
    "Round 2 Doodle differs always $2.10 $2.10 $2.09",
    "Round 2 Gumbo differs 100% of Folio $3.48 $3.45",
    "Round 3 Cedar differs 83% of the cheaper of Doodle and Gumbo $1.74 $1.73",
  ]
}

test "a fit's working has both of a bargain hunter's rivals, back to the opening" {
  tab = open_tab("/")
  guess_truly(tab, Shop.all)
  expect working_of(tab, "Cedar, with nobody pinned: fits") == [
    "Cedar, with nobody pinned. Your theory predicts $1.73, which fits.",
    no_telling,
    "Opening Acme $2.19 $2.19",
    "Round 1 Folio 159% of Acme $3.48 hidden",
    "Round 2 Doodle always $2.09 $2.09 hidden",
    "Round 2 Gumbo 99% of Folio $3.45 hidden",
    "Round 3 Cedar 83% of the cheaper of Doodle and Gumbo $1.73 $1.73",
  ]
}

test "a tripwire's working has its usual rival only while it isn't tripped" {
  tab = open_tab("/")
  guess(tab, :folio, :steady(100))
  guess_truly(tab, [:blotto])
  for price in ["25,000", "30,000"] { pin(tab, "Cedar", price) }
  untripped = working_of(tab, "Blotto, with Cedar pinned at $25,000: missed, predicted $1.33")
  expect untripped.filter(line => line.starts_with("Round 2"))
    == ["Round 2 Cedar pinned $25,000.00 $25,000.00", "Round 2 Folio always $1 $1.00 hidden"]
  tripped = working_of(tab, "Blotto, with Cedar pinned at $30,000: fits")
  expect tripped.filter(line => line.starts_with("Round 2"))
    == ["Round 2 Cedar pinned $30,000.00 $30,000.00"]
}

test "an open working follows another tab, and never shows an experiment that has been wiped" {
  (one, another) = (open_tab("/"), open_tab("/"))
  pin(one, "Acme", "100")
  guess_truly(one, [:folio])
  one.click("Folio, with Acme pinned at $100: fits")
  guess(another, :folio, :steady(500))
  expect shown(one)[2..] == ["Round 3 Folio differs always $5 $5.00 $159.00"]

  if each(true, false) {
    another.click("Rub out Folio's guess")
  } else {
    try_fix(another, "Acme", "Doodle")
    start_over(another)
    guess(another, :folio, :steady(500))
  }

  expect shown(one) == ["Your theory no longer predicts this price."]
}

test "the longest working has all fifteen of its lines" {
  // Each shop watches two rivals, and the eight that it leads back to are all different.
  var formulas = List<Formula>()
  for (a, b) in [(1, 2), (3, 4), (5, 6), (7, 8), (0, 1), (2, 3), (4, 5), (1, 2), (3, 4)] {
    formulas.push(:bot(100, :dearer(Shop.all[a], Shop.all[b])))
  }

  tab = open_with_guesses(formulas)
  expect working_of(tab, "Acme, with nobody pinned: missed, predicted $2.89")[2..].size == 15
}

test "the longest prices are whole and side by side on a phone" {
  set_time_limit(120s)
  tab = open_tab("/")
  tab.resize(each(390, 320), 800)
  pin(tab, "Acme", "999,999,999.99")
  guess(tab, :folio, :bot(50, :one(:acme)))
  tab.tap("Folio, with Acme pinned at $999,999,999.99: missed, predicted $500,000,000.00")
  expect shown(tab).last() == "Round 3 Folio differs 50% of Acme $500,000,000.00 $999,999,999.99"
  for part in ["html", ".working", ".working .steps"] {
    expect not tab.overflows_horizontally(css(part))
  }

  // A cell cuts short what doesn't fit it, and then nothing around it overflows.
  cells = [2, 3].map(column => css(".working tbody tr:last-child > :nth-child({column})"))
  expect cells.all(cell => not tab.overflows_horizontally(cell))
  (predicted, real) = (tab.bounding_box(cells[0]), tab.bounding_box(cells[1]))
  box = tab.bounding_box(css(".working"))
  expect predicted.y == real.y and box.x <= predicted.x and real.x + real.width <= box.x + box.width
}
