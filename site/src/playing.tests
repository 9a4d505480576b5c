// Steps that the page tests share. They play the first case, whose formulas are in
// rules/dealer.tests.
import test_tabs { BrowserTab, css, role, wait }

pub fn pin(tab: BrowserTab, shop: Str, price: Str) {
  if not tab.is_visible("Pin it") { tab.click("Pin a price") }
  tab.type("Shop to pin", shop)
  tab.type("Price to pin", price)
  tab.click("Pin it")
}

// Gives the prices on the map, from Acme to Inky.
pub fn tags(tab: BrowserTab) -> Text { tab.texts(css(".map .tag")).join(" ") }

// Ticks the watchers of a shop, which has to be pinned first.
pub fn tick(tab: BrowserTab, rival: Str, watchers: [Str]) {
  for watcher in watchers { tab.click(role(:checkbox, "{watcher} watches {rival}")) }
}

pub fn has_arrow(tab: BrowserTab, label: Str, ink: Str) -> Bool {
  tab.count(css(".ink-{ink}[aria-label='{label}']")) == 1
}

// Has a shop match one rival, and waits for the trial to play.
pub fn try_fix(tab: BrowserTab, shop: Str, rival: Str) {
  tab.click("Fix a formula")
  tab.type("Shop to fix", shop)
  tab.type("Rival", rival)
  tab.click("Try this fix")
  wait(4s)
}

pub fn give_up(tab: BrowserTab) {
  tab.click("Fix a formula")
  tab.click("Give up and see the answer")
  tab.click("Show me")
}

pub fn draw_true_map(tab: BrowserTab) {
  for (rival, watchers) in [
    ("Acme", "Folio"),
    ("Blotto", "Hexa"),
    ("Cedar", "Blotto"),
    ("Doodle", "Cedar"),
    ("Folio", "Blotto Gumbo Inky"),
    ("Gumbo", "Acme Cedar"),
    ("Inky", "Etch"),
  ] {
    pin(tab, rival, "1,000,000")
    tick(tab, rival, watchers.words().list())
  }
}
