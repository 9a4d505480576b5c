import test_tabs { css, open_tab }
import ./rules/formula { Formula }
import ./steps/drawing { has_just_arrows, type_arrow }
import ./steps/guessing { fill_in, guess, guess_truly, guesses, totals }
import ./steps/playing { pin, progress }
import ./steps/saving { save_of }

with test_tabs

test "each kind of bot can be guessed, for free" {
  tab = open_tab("/")
  guess_truly(tab, [:doodle, :cedar, :blotto, :acme])
  guess(tab, :etch, :bot(200, :dearer(:inky, :acme)))
  guess(tab, :inky, :bot(50, :crash(:hexa, :folio, 1)))
  expect guesses(tab) == [
    "Acme 133% of Gumbo",
    "Blotto 133% of Folio, or of Cedar while that's over $25,000",
    "Cedar 83% of the cheaper of Doodle and Gumbo",
    "Doodle always $2.09",
    "Etch 200% of the dearer of Inky and Acme",
    "Inky 50% of Hexa, or of Folio while that's under 1¢",
  ]
  expect progress(tab) == ["", "9 drawn", "0 pins"]
}

test "a guess sets its shop's arrows, and says when they've been changed by hand" {
  tab = open_tab("/")
  type_arrow(tab, :cedar, :acme)
  type_arrow(tab, :etch, :inky)
  guess(tab, :cedar, :bot(83, :one(:doodle)))
  expect has_just_arrows(tab, ["Cedar watches Doodle", "Etch watches Inky"])
  expect guesses(tab) == ["Cedar 83% of Doodle"]

  type_arrow(tab, :cedar, :gumbo)
  expect guesses(tab) == ["Cedar 83% of Doodle Differs from the map"]
  tab.click("Rub out Cedar's guess")
  expect guesses(tab).is_empty()
  expect has_just_arrows(tab, ["Cedar watches Doodle", "Cedar watches Gumbo", "Etch watches Inky"])
}

test "writing the same guess again puts back an arrow that was rubbed out" {
  tab = open_tab("/")
  guess(tab, :cedar, :bot(83, :one(:doodle)))
  type_arrow(tab, :cedar, :doodle)
  expect guesses(tab) == ["Cedar 83% of Doodle Differs from the map"]
  tab.click("Write this guess")
  expect guesses(tab) == ["Cedar 83% of Doodle"] and has_just_arrows(tab, ["Cedar watches Doodle"])
}

test "a guess that breaks a rule is refused with a reason, and changes nothing" {
  tab = open_tab("/")
  guess(tab, :cedar, :bot(83, :one(:acme)))
  before = save_of(tab)
  copycat = Formula.bot(90, :one(:doodle))
  hunter = Formula.bot(90, :cheaper(:doodle, :gumbo))
  chaser = Formula.bot(90, :spike(:doodle, :gumbo, 500))
  for (formula, field, typed, reason) in [
    (
      copycat,
      "Guessed percentage",
      "49",
      "The percentage has to be a whole number from 50 to 200.",
    ),
    (
      copycat,
      "Guessed percentage",
      "201",
      "The percentage has to be a whole number from 50 to 200.",
    ),
    (copycat, "Guessed rival", "Cedar", "Cedar can't watch itself."),
    (hunter, "Second guessed rival", "Doodle", "Choose two different rivals."),
    (chaser, "Threshold", "$0", "Give a threshold in whole cents, from $0.01 to $999,999,999.99."),
  ] {
    fill_in(tab, :cedar, formula)
    expect not tab.is_disabled("Write this guess")
    tab.type(field, typed)
    tab.press_in("Guessed percentage", "enter")
    expect tab.is_disabled("Write this guess") and tab.texts(css(".missing")) == [reason]
    expect save_of(tab) == before
  }
}

test "a guess is asked for each missing part before it's told that its rivals are wrong" {
  tab = open_tab("/")
  tab.click("Test a theory")
  tab.type("Shop to guess", "Cedar")
  for (field, typed, advice) in [
    ("Kind of bot", "The bubble chaser", "Choose whom Cedar watches."),
    ("Guessed rival", "Cedar", "Choose a second rival."),
    (
      "Rival that trips it",
      "Cedar",
      "Give a threshold in whole cents, from $0.01 to $999,999,999.99.",
    ),
    ("Threshold", "$5", "Cedar can't watch itself."),
  ] {
    tab.type(field, typed)
    expect tab.texts(css(".missing")) == [advice]
  }
}

test "a shop's form has its guess, or what was half written for it" {
  tab = open_tab("/")
  guess_truly(tab, [:blotto])
  fill_in(tab, :etch, :bot(77, :one(:inky)))
  pin(tab, "Inky", "100")
  tab.click("Test a theory")
  expect tab.value("Guessed percentage") == "100"
  tab.click("Change Blotto's guess")
  expect tab.value("Guessed percentage") == "133" and tab.value("Threshold") == "$25,000"
  tab.click(css(".shop.shop-etch"))
  expect tab.value("Guessed percentage") == "77"
  expect tab.is_visible("Round 3, with Inky pinned at $100")
}

test "two tabs add to one theory, which outlasts a reload" {
  (one, another) = (open_tab("/"), open_tab("/"))
  guess(one, :doodle, :steady(209))
  guess(another, :cedar, :bot(83, :one(:doodle)))
  for tab in [one, another, one, another] {
    expect guesses(tab) == ["Cedar 83% of Doodle", "Doodle always $2.09"]
    expect totals(tab) == "2 fit, 0 missed, 7 unknown"
    tab.reload()
  }

  one.visit("/?case=2B-2")
  expect guesses(one).is_empty()
}

test "the keyboard writes a guess, opens its working and rubs it out, and never loses its place" {
  tab = open_tab("/")
  tab.press_in("Pin a price", "end")
  tab.focus("Shop to guess")
  for (field, typed) in [
    ("Shop to guess", "Doodle"), ("Kind of bot", "The old-timer"), ("Steady price", "2.09"),
  ] {
    expect tab.is_focused(field)
    tab.type(field, typed)
    tab.press("tab")
  }

  expect tab.is_focused("Write this guess")
  tab.press("enter")
  tab.press("tab")
  expect tab.is_focused("Shop to guess")

  mark = "Doodle, with nobody pinned: fits"
  tab.press_in(mark, "enter")
  expect tab.texts(css(".working tbody tr")) == ["Round 3 Doodle always $2.09 $2.09 $2.09"]
  tab.press("escape")
  expect tab.is_focused(mark)
  tab.press_in("Rub out Doodle's guess", "enter")
  expect tab.is_focused(css("#guess-form")) and not tab.is_visible(mark)
}
