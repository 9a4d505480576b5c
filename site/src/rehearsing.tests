// Rehearsing a fix on the player's theory.
import test_tabs { BrowserTab, css, open_tab, wait }
import ./rules/shop { Shop }
import ./steps/guessing { guess, guess_truly, open_with_guesses, rehearse, true_theory }
import ./steps/playing { progress, try_fix }
import ./steps/saving { save_of }

with test_tabs

fn answer(tab: BrowserTab) -> List<Text> { tab.texts(css(".rehearsal")) }

test "no fix can be rehearsed with any eight guesses, and the page says why" {
  lacking = each(Shop.all)
  tab = open_with_guesses(true_theory)
  tab.click("Test a theory")
  tab.click("Rub out {lacking.title}'s guess")
  tab.click("Fix a formula")
  tab.type("Rival", "Doodle")
  expect tab.is_disabled("Rehearse on my theory") and not tab.is_disabled("Try this fix")
  expect tab.is_visible("A rehearsal needs a guess for all nine shops, and you have 8.")

  guess_truly(tab, [lacking])
  rehearse(tab, "Acme", "100", "Doodle")
  expect answer(tab).size == 1
}

test "a rehearsal predicts the peak, and changes nothing that's real" {
  tab = open_with_guesses(true_theory)
  wait(3s)
  saved = save_of(tab)
  line = tab.attribute(css("polyline.shop-acme"), "points")
  rehearse(tab, "Acme", "50", "Gumbo")
  expect answer(tab)
    == ["Prediction: on your theory, this fix would fail, with a peak of $7,167,954.36."]
  rehearse(tab, "Acme", "100", "Doodle")
  wait(4s)
  expect answer(tab) == ["Prediction: on your theory, this fix would hold, with a peak of $5.35."]
  expect progress(tab) == ["", "10 drawn", "0 pins"]
  expect tab.texts(css(".headline")) == ["$8,748,892.36"]
  expect tab.attribute(css("polyline.shop-acme"), "points") == line
  expect save_of(tab) == saved
}

test "a wrong theory's rehearsal can hold where the real trial fails" {
  tab = open_with_guesses(true_theory)
  guess(tab, :acme, :bot(100, :one(:doodle)))
  rehearse(tab, "Hexa", "100", "Doodle")
  predicted = answer(tab)
  expect predicted == ["Prediction: on your theory, this fix would hold, with a peak of $4.42."]
  try_fix(tab, "Hexa", "Doodle")
  expect tab.texts(css(".failures li")) == ["Hexa at 100% of Doodle hit $999,999,999.99"]
  expect tab.is_visible("0 pins, 1 failed")

  // A fix that has failed can't be tried again, but it can still be rehearsed.
  tab.reload()
  rehearse(tab, "Hexa", "100", "Doodle")
  expect answer(tab) == predicted and tab.is_disabled("Try this fix")
}

test "the answer goes when the fix or a guess changes, and changing back doesn't bring it back" {
  tab = open_with_guesses(true_theory)
  rehearse(tab, "Acme", "100", "Doodle")
  change = each("percentage", "rival", "kind", "shop", "guess", "guess in another tab")
  for i in 0..2 {
    expect answer(tab).size == 1 - i
    match change {
      "percentage" => tab.type("Percentage", ["", "100"][i])
      "rival" => tab.type("Rival", ["Cedar", "Doodle"][i])
      "kind" => tab.type("Kind of formula", ["the cheaper of", "one rival"][i])
      "shop" => tab.click(css(".shop.shop-{["etch", "acme"][i]}"))
      else => {
        guesser = if change == "guess" { tab } else { open_tab("/") }
        guess(guesser, :acme, :bot([134, 133][i], :one(:gumbo)))
      }
    }

    tab.click("Fix a formula")
  }

  expect answer(tab).is_empty() and not tab.is_disabled("Rehearse on my theory")
}
