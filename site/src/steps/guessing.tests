// Steps for writing a theory, and for reading what comes of it.
import test_tabs { BrowserTab, css }
import ../rules/casefile { Casefile }
import ../rules/formula { Formula }
import ../rules/money { dollars }
import ../rules/shop { Shop }
import ../rules/theory { Guess }
import ./playing { fill_in_fix }
import ./saving { open_with_save, save_with }

// The first case's formulas, from Acme to Inky.
pub const true_theory: List<Formula> = [
  :bot(133, :one(:gumbo)),
  :bot(133, :spike(:folio, :cedar, 2_500_000)),
  :bot(83, :cheaper(:doodle, :gumbo)),
  :steady(209),
  :bot(133, :one(:inky)),
  :bot(159, :one(:acme)),
  :bot(99, :one(:folio)),
  :bot(121, :one(:blotto)),
  :bot(87, :one(:folio)),
]

// Opens the first case with these guesses, which is quicker than typing them.
pub fn open_with_guesses(formulas: [Formula]) -> BrowserTab {
  var file = Casefile()
  for i, formula in formulas { file.write_guess(Guess { shop: Shop.all[i], formula }) }
  open_with_save(save_with(file))
}

pub fn fill_in(tab: BrowserTab, shop: Shop, formula: Formula) {
  tab.click("Test a theory")
  tab.type("Shop to guess", shop.title)
  match formula {
    :steady(price) => {
      tab.type("Kind of bot", "The old-timer")
      tab.type("Steady price", dollars(price))
    }
    :bot(percent, watch) => {
      tab.type("Kind of bot", match watch {
        :one(_) => "The copycat"
        :cheaper(_, _) => "The bargain hunter"
        :dearer(_, _) => "The snob"
        :spike(_, _, _) => "The bubble chaser"
        :crash(_, _, _) => "The price warrior"
      })

      tab.type("Guessed percentage", "{percent}")
      tab.type("Guessed rival", watch.rivals()[0].title)
      match watch {
        :one(_) => {}
        :cheaper(_, second) | :dearer(_, second) => tab.type("Second guessed rival", second.title)
        :spike(_, other, threshold) | :crash(_, other, threshold) => {
          tab.type("Rival that trips it", other.title)
          tab.type("Threshold", dollars(threshold))
        }
      }
    }
  }
}

pub fn guess(tab: BrowserTab, shop: Shop, formula: Formula) {
  fill_in(tab, shop, formula)
  tab.click("Write this guess")
}

pub fn guess_truly(tab: BrowserTab, shops: [Shop]) {
  for shop in shops { guess(tab, shop, true_theory[Int(shop)]) }
}

pub fn rehearse(tab: BrowserTab, shop: Str, percent: Str, rival: Str) {
  fill_in_fix(tab, shop, rival)
  tab.type("Percentage", percent)
  tab.click("Rehearse on my theory")
}

pub fn guesses(tab: BrowserTab) -> List<Text> {
  tab.click("Test a theory")
  tab.texts(css(".guesses li"))
}

pub fn totals(tab: BrowserTab) -> Text {
  tab.click("Test a theory")
  tab.texts(css(".totals b")).join("")
}

// Gives what the notebook has for a shop. Row 0 is the one where nobody is pinned.
pub fn cell(tab: BrowserTab, row: Int, shop: Shop) -> Text {
  tab.texts(css("tbody .cell"))[row * 9 + Int(shop)]
}

pub const no_telling = "Some real prices are hidden until the case closes, so there's no telling yet whether it goes wrong before round 3."

// Gives the open working's sentences, and then its lines.
pub fn shown(tab: BrowserTab) -> List<Text> { tab.texts(css(".working p, .working tbody tr")) }

pub fn working_of(tab: BrowserTab, mark: Str) -> List<Text> {
  tab.click(mark)
  texts = shown(tab)
  tab.click("Close")
  texts
}
