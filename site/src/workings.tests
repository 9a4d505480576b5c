import test_tabs { BrowserTab, css, open_tab }
import ./guessing { guess, guess_truly }
import ./playing { pin, try_fix }

with test_tabs

fn working_of(tab: BrowserTab, mark: Str) -> List<Text> {
  tab.click(mark)
  lines = tab.texts(css(".working p, .working section"))
  tab.click("Close")
  lines
}

test "a miss's working leads back to the guess that's at fault" {
  tab = open_tab("/")
  pin(tab, "Acme", "1,000,000")
  guess(tab, :folio, :bot(160, :one(:acme)))
  guess_truly(tab, [:gumbo, :acme, :doodle])
  tab.click("Pinned")
  expect working_of(tab, "Gumbo, with Acme pinned at $1,000,000: missed, predicted $1,584,000.00")
    == [
      "Gumbo, with Acme pinned at $1,000,000. Your theory predicts $1,584,000.00, but the real price is $1,574,100.00.",
      "Round 1 Acme $1,000,000.00 pinned",
      "Round 2 Folio $1,600,000.00 160% of Acme",
      "Round 3 Gumbo $1,584,000.00 99% of Folio",
    ]
}

test "a fit's working has both of a bargain hunter's rivals, back to the opening" {
  tab = open_tab("/")
  guess_truly(tab, Shop.all)
  expect working_of(tab, "Cedar, with nobody pinned: fits") == [
    "Cedar, with nobody pinned. Your theory predicts $1.73, which fits.",
    "Opening Acme $2.19",
    "Round 1 Folio $3.48 159% of Acme",
    "Round 2 Doodle $2.09 always $2.09 Gumbo $3.45 99% of Folio",
    "Round 3 Cedar $1.73 83% of the cheaper of Doodle and Gumbo",
  ]
}

test "a tripwire's working has its usual rival only while it isn't tripped" {
  tab = open_tab("/")
  guess(tab, :folio, :steady(100))
  guess_truly(tab, [:blotto])
  for price in ["25,000", "30,000"] { pin(tab, "Cedar", price) }
  expect working_of(tab, "Blotto, with Cedar pinned at $25,000: missed, predicted $1.33")[1]
    == "Round 2 Cedar $25,000.00 pinned Folio $1.00 always $1"
  expect working_of(tab, "Blotto, with Cedar pinned at $30,000: fits")[1]
    == "Round 2 Cedar $30,000.00 pinned"
}

test "an open working follows another tab, and never shows an experiment that has been wiped" {
  (one, another) = (open_tab("/"), open_tab("/"))
  pin(one, "Acme", "100")
  guess_truly(one, [:folio])
  one.click("Folio, with Acme pinned at $100: fits")
  guess(another, :folio, :steady(500))
  expect one.texts(css(".working section")) == ["Round 3 Folio $5.00 always $5"]

  if each(true, false) {
    another.click("Rub out Folio's guess")
  } else {
    try_fix(another, "Acme", "Doodle")
    another.click("Start this case over")
    another.click("Wipe it")
    guess(another, :folio, :steady(500))
  }

  expect one.texts(css(".working p, .working section"))
    == ["Your theory no longer predicts this price."]
}
