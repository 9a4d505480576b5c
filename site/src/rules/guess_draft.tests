test "any guess comes back out of the form as it went in" (guess: Guess) {
  expect draft_of(guess.formula).check(guess.shop) == :ready(guess)
}

fn advice(draft: GuessDraft) -> Text {
  match draft.check(:cedar) {
    :ready(guess) => guess.formula.in_words()
    :unready(words) => words
  }
}

test "the form asks for each missing part in turn" {
  var draft = GuessDraft { bot: :warrior, percent: "" }
  expect advice(draft) == "The percentage has to be a whole number from 50 to 200."
  draft.percent = " 50 "
  expect advice(draft) == "Choose whom Cedar watches."
  draft.first = :acme
  expect advice(draft) == "Choose a second rival."
  draft.second = :cedar
  expect advice(draft) == "Give a threshold in whole cents, from $0.01 to $999,999,999.99."
  draft.price = "25¢"
  expect advice(draft) == "Cedar can't watch itself."
  draft.second = :acme
  expect advice(draft) == "Choose two different rivals."
  draft.second = :inky
  expect advice(draft) == "50% of Acme, or of Inky while that's under 25¢"
}

test "what's left in a field that the kind doesn't use is ignored" {
  expect advice(GuessDraft { first: :acme, second: each(Shop.acme, Shop.cedar), price: "0" })
    == "100% of Acme"
  expect advice(GuessDraft { bot: :old_timer, percent: "7", first: :cedar, price: "2.09" })
    == "always $2.09"
}

expect advice(GuessDraft { bot: :old_timer })
  == "Give a steady price in whole cents, from $0.01 to $999,999,999.99."
