// Steps that the page tests share. They play the first case, whose formulas are in
// rules/dealer.tests.
import test_tabs { BrowserTab, css }

pub fn pin(tab: BrowserTab, shop: Str, price: Str) {
  tab.type("Shop to pin", shop)
  tab.type("Price to pin", price)
  tab.click("Pin it")
}

// Gives the prices on the map, from Acme to Inky.
pub fn tags(tab: BrowserTab) -> Text { tab.texts(css(".map .tag")).join(" ") }
