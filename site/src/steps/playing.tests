// Steps for playing a case. Most tests play the first, whose formulas are in guessing.tests.
import random { Rng }
import test_tabs { BrowserTab, css, wait }

pub fn pin(tab: BrowserTab, shop: Str, price: Str) {
  if not tab.is_visible("Pin it") { tab.click("Pin a price") }
  tab.type("Shop to pin", shop)
  tab.type("Price to pin", price)
  tab.click("Pin it")
}

// Gives the prices on the map, from Acme to Inky.
pub fn tags(tab: BrowserTab) -> Text { tab.texts(css(".map .tag")).join(" ") }

// Has a shop watch one rival, and leaves the rest of the form as it is.
pub fn fill_in_fix(tab: BrowserTab, shop: Str, rival: Str) {
  tab.click("Fix a formula")
  tab.type("Shop to fix", shop)
  tab.type("Rival", rival)
}

pub fn begin_trial(tab: BrowserTab, shop: Str, rival: Str) {
  fill_in_fix(tab, shop, rival)
  tab.click("Try this fix")
}

// Waits for the whole trial to play.
pub fn try_fix(tab: BrowserTab, shop: Str, rival: Str) {
  begin_trial(tab, shop, rival)
  wait(4s)
}

pub fn ask_to_give_up(tab: BrowserTab) {
  tab.click("Fix a formula")
  tab.click("Give up and see the answer")
}

pub fn give_up(tab: BrowserTab) {
  ask_to_give_up(tab)
  tab.click("Show me")
}

pub fn ask_to_start_over(tab: BrowserTab) { tab.click("Start this case over") }

pub fn start_over(tab: BrowserTab) {
  ask_to_start_over(tab)
  tab.click("Wipe it")
}

// Gives what's beside each of the three goals.
pub fn progress(tab: BrowserTab) -> List<Text> { tab.texts(css(".goals .progress")) }

pub fn says_replay(tab: BrowserTab) -> Bool { tab.has_text(css(".goals"), "replay") }

fn open_shelf(tab: BrowserTab) { tab.click(css(".masthead button:first-of-type")) }

fn tile_of(name: Str) -> Text { css(".cases a[href='?case={name}']") }

pub fn open_from_shelf(tab: BrowserTab, name: Str) {
  open_shelf(tab)
  tab.click(tile_of(name))
}

// Gives what a case's tile shows, what a screen reader calls it, and how many stars are lit on the
// whole shelf.
pub fn tile(tab: BrowserTab, name: Str) -> (Text, Text, Int) {
  open_shelf(tab)
  [words] = tab.texts(tile_of(name)) else panic("a case has one tile")
  found = (words, tab.name_of(tile_of(name)), tab.count(css(".cases .lit")))
  tab.click("Close")
  found
}

pub fn copied_lines(tab: BrowserTab) -> List<Text> {
  tab.click("Copy result")
  (tab.copied() else panic("it has copied")).lines().map(line => "{line}")
}

pub fn pick<T: Copy>(choices: [T], edit rng: Rng) -> T { choices[rng.below(choices.size)] }
