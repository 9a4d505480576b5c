// The address, and which case a link, a reload, Back or Forward shows.
import test_tabs { BrowserTab, css, open_tab }
import ./playing { pin, try_fix }

with test_tabs

const no_such_case = "The case in that link doesn't exist."

fn expect_case(tab: BrowserTab, name: Str) {
  expect tab.texts(css(".masthead button"))[0] == "Case {name}"
  expect tab.address() == "/?case={name}"
}

test "a reload stays on its case, whatever another tab has played" {
  first = open_tab("/")
  pin(first, "Acme", "100")
  pin(open_tab("/?case=HB-3"), "Etch", "5")
  first.reload()
  expect_case(first, "2B-1")
  expect first.is_visible("1 pin")
  expect_case(open_tab("/"), "HB-3")
}

test "Back and Forward show their own cases after a reload" {
  tab = open_tab("/")
  try_fix(tab, "Acme", "Doodle")
  tab.click("Next case")
  pin(tab, "Acme", "100")
  tab.reload()
  tab.back()
  expect_case(tab, "2B-1")
  expect tab.is_visible("Back to earth!")
  tab.forward()
  expect_case(tab, "2B-2")
  expect tab.is_visible("1 pin")
}

test "a link to no case says so once, and its address is corrected" {
  tab = open_tab(each("/?case=XX-99", "/?case=2B-21"))
  expect tab.is_visible(no_such_case)
  expect_case(tab, "2B-1")
  tab.reload()
  expect not tab.is_visible(no_such_case)
}

test "an address with no name, or one in lowercase, is corrected with no notice" {
  (address, name) = each(("/", "2B-1"), ("/?case=", "2B-1"), ("/?case=hb-7", "HB-7"))
  tab = open_tab(address)
  expect_case(tab, name)
  expect tab.count(css(".toast")) == 0
}
