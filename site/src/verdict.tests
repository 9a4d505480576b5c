import test_tabs { css, open_tab, role, wait }
import ./steps/drawing { draw_true_map, has_arrow, tick }
import ./steps/guessing { guess, guess_truly, guesses, totals }
import ./steps/playing { copied_lines, give_up, pin, progress, says_replay, start_over, try_fix }

with test_tabs

test "a perfect game earns three stars, and explains the loop" {
  tab = open_tab("/")
  draw_true_map(tab)
  try_fix(tab, "Acme", "Doodle")
  expect tab.is_visible("Back to earth!") and tab.is_visible(role(:img, "3 of 3 stars"))
  expect tab.texts(css(".remedy"))
    == ["You set Acme to 100% of Doodle. The highest price in the scored rounds is then $5.35."]
  expect tab.texts(css(".culprit > *")) == [
    "Acme → Gumbo → Folio → Acme",
    "133% × 99% × 159% multiplies a price by 2.09 every 3 rounds.",
  ]
  expect progress(tab) == ["", "10 right, 0 wrong", "7 pins"]
  expect tab.texts(css(".formulas .guilty > *"))
    == ["Acme", "133% of Gumbo", "Folio", "159% of Acme", "Gumbo", "99% of Folio"]
}

test "a sloppy game earns one star, and its map is judged" {
  tab = open_tab("/")
  pin(tab, "Acme", "100")
  tick(tab, "Acme", ["Folio", "Hexa"])
  try_fix(tab, "Hexa", "Doodle")
  try_fix(tab, "Folio", "Doodle")
  expect tab.is_visible(role(:img, "1 of 3 stars"))
  expect tab.texts(css(".goals .earned .aim")) == ["Bring the pencil back to earth"]
  expect progress(tab) == ["", "1 right, 1 wrong", "1 pin, 1 failed"]
  expect has_arrow(tab, "Folio watches Acme", "looped")
  expect has_arrow(tab, "Wrong: Hexa watches Acme", "wrong")
  expect has_arrow(tab, "Missed: Acme watches Gumbo", "missed_loop")
  expect has_arrow(tab, "Missed: Blotto watches Cedar", "missed")
  expect tab.count(css(".arrow")) == 11
}

test "the verdict has the scored rounds' peak, and the receipt has the last round's price" {
  tab = open_tab("/")
  tab.click("Fix a formula")
  tab.type("Percentage", "60")
  tab.type("Kind of formula", "the cheaper of")
  tab.type("Second rival", "Gumbo")
  try_fix(tab, "Acme", "Doodle")

  // Prices are still sinking in round 71. By round 100, none is above Doodle's steady $2.09.
  expect tab.has_text(css(".remedy"), "The highest price in the scored rounds is then $2.87.")
  expect tab.texts(css(".receipt .price")) == ["$8,748,892.36 → $2.09"]
}

test "the goals give the case's arrows and allowance, and a repeated pin is free" {
  tab = open_tab("/")
  pin(tab, "Acme", "100")
  pin(tab, "Acme", "$100.00")
  pin(tab, "Acme", "101")

  // The allowance is nine high pins, a low one each for Doodle and Gumbo, and four to spare.
  expect tab.texts(css(".goals .aim"))[1..]
    == ["Draw all 10 arrows, and no others", "At most 15 pins, and no failed fix"]
  expect progress(tab) == ["", "0 drawn", "2 pins"]
}

test "the star for thrift is earned at the allowance, and lost one pin later" {
  set_time_limit(120s)
  (pins, stars) = each((15, "2 of 3 stars"), (16, "1 of 3 stars"))
  tab = open_tab("/")
  for price in 1..=pins { pin(tab, "Acme", "{price}") }
  pin(tab, "Acme", "1")
  try_fix(tab, "Acme", "Doodle")
  expect tab.is_visible(role(:img, stars))
}

test "starting over wipes the case, even while the chart is playing" {
  tab = open_tab("/")
  draw_true_map(tab)
  give_up(tab)
  wait(1s)
  start_over(tab)
  wait(4s)
  expect progress(tab) == ["", "0 drawn", "0 pins"]
  expect tab.is_visible("Round 3, with nobody pinned") and tab.is_visible("$8,748,892.36")
}

test "a result is copied with a link to its case" {
  tab = open_tab("/?case=2b-1")
  pin(tab, "Acme", "100")
  try_fix(tab, "Acme", "Doodle")
  [title, summary, link] = copied_lines(tab) else panic("it should have three lines")
  expect title == "The Million Dollar Pencil, case 2B-1 ★★☆"
  expect summary == "$8,748,892.36 → $5.35 in 1 pin"
  expect link.starts_with("http") and link.ends_with("/?case=2B-1")
}

test "each guess is judged beside its secret formula, and then frozen until a fresh start" {
  set_time_limit(120s)
  tab = open_tab("/")
  guess_truly(tab, [:acme, :doodle, :etch, :folio, :gumbo, :inky])
  guess(tab, :blotto, :bot(133, :spike(:folio, :cedar, 100_000)))
  guess(tab, :cedar, :bot(83, :cheaper(:gumbo, :doodle)))
  guess(tab, :hexa, :bot(200, :one(:blotto)))
  try_fix(tab, "Acme", "Doodle")
  expect tab.is_visible(role(:img, "3 of 3 stars"))
  expect tab.texts(css(".formulas .guess")) == [
    "Your guess was exact: 133% of Gumbo",
    "Your guess was right but for its threshold: 133% of Folio, or of Cedar while that's over $1,000",
    "Your guess was exact: 83% of the cheaper of Gumbo and Doodle",
    "Your guess was exact: always $2.09",
    "Your guess was exact: 133% of Inky",
    "Your guess was exact: 159% of Acme",
    "Your guess was exact: 99% of Folio",
    "Your guess was wrong: 200% of Blotto",
    "Your guess was exact: 87% of Folio",
  ]
  expect tab.texts(css(".formulas div"))[7]
    == "Hexa 121% of Blotto Your guess was wrong: 200% of Blotto"
  expect not tab.is_visible("Test a theory") and tab.count(css("form, .guesses")) == 0

  start_over(tab)
  expect says_replay(tab) and guesses(tab).is_empty()
  expect totals(tab) == "0 fit, 0 missed, 9 unknown"
}

test "the notice that a result was copied neither covers nor moves Next case" {
  tab = open_tab("/")
  tab.resize(each(1280, 360), 800)
  try_fix(tab, "Acme", "Doodle")
  tab.click("Copy result")
  expect tab.texts(css(".notice")) == ["Copied. Send it to a friend."]
    and tab.count(css(".toast")) == 0
  (notice, next) = (tab.bounding_box(css(".notice")), tab.bounding_box("Next case"))
  expect notice.y + notice.height <= next.y
  wait(6s)
  expect not tab.is_visible("Copied. Send it to a friend.")
  expect tab.bounding_box("Next case").y - tab.bounding_box(css(".notice")).y == next.y - notice.y
}
