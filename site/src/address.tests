// The address, and which case a link, a reload, Back or Forward shows.
import random
import test_tabs { BrowserTab, css, open_blank_tab, open_tab, wait }
import ./steps/playing { open_from_shelf, pin, try_fix }

with test_tabs

const no_such_case = "The case in that link doesn't exist."

fn expect_case(tab: BrowserTab, name: Str) {
  expect tab.texts(css(".masthead button"))[0] == "Case {name}"
  expect tab.address() == "/?case={name}"
}

test "a reload stays on its case, whatever another tab has played" {
  first = open_tab("/")
  pin(first, "Acme", "100")
  pin(open_tab("/?case=HB-3"), "Etch", "5")
  first.reload()
  expect_case(first, "2B-1")
  expect first.is_visible("1 pin")
  expect_case(open_tab("/"), "HB-3")
}

test "Back and Forward show their own cases after a reload" {
  tab = open_tab("/")
  try_fix(tab, "Acme", "Doodle")
  tab.click("Next case")
  pin(tab, "Acme", "100")
  tab.reload()
  tab.back()
  expect_case(tab, "2B-1")
  expect tab.is_visible("Back to earth!")
  tab.forward()
  expect_case(tab, "2B-2")
  expect tab.is_visible("1 pin")
}

test "a link to no case says so once, and its address is corrected" {
  tab = open_tab(each("/?case=XX-99", "/?case=2B-21"))
  expect tab.is_visible(no_such_case)
  expect_case(tab, "2B-1")
  tab.reload()
  expect not tab.is_visible(no_such_case)
}

test "an address with no name, or one in lowercase, is corrected with no notice" {
  (address, name) = each(("/", "2B-1"), ("/?case=", "2B-1"), ("/?case=hb-7", "HB-7"))
  tab = open_tab(address)
  expect_case(tab, name)
  expect tab.count(css(".toast")) == 0
}

test "correcting the case leaves the rest of the address" {
  expect open_tab("/?case=hb-7&from=a%20friend#sky").address() == "/?case=HB-7&from=a%20friend#sky"
}

test "the notice waits for a player who opened the link in the background" {
  tab = open_blank_tab()
  tab.hide()
  tab.visit("/?case=XX-99")
  wait(1m)
  expect tab.address() == "/?case=2B-1"
  tab.show()
  expect tab.is_visible(no_such_case)
}

// Each link has the case that it names, if any, and whether it calls for the notice.
const links: List<(Text, Text?, Bool)> = [
  ("/", none, false),
  ("/?case=", none, false),
  ("/?case", none, false),
  ("/?case=XX-99", none, true),
  ("/?case=2B-01", none, true),
  ("/?case=%20", none, true),
  ("/?case=2B-2", some("2B-2"), false),
  ("/?case=hb-7", some("HB-7"), false),
  ("/?case=2B%2D3", some("2B-3"), false),
  ("/?case=2B-4&case=HB-7", some("2B-4"), false),
]

test "any link opens its case or the last one played, and is one step in the history" {
  set_time_limit(120s)
  (link, name, is_mistyped) = each(links)
  tab = open_tab("/?case=HB-3")
  pin(tab, "Etch", "5")
  tab.visit("/?case=2B-9")
  tab.visit(link)
  expect_case(tab, name else "HB-3")
  expect tab.is_visible(no_such_case) == is_mistyped
  tab.back()
  expect_case(tab, "2B-9")
}

// A plain model of a tab's history, with the case that was on the screen at each step.
data History { shown: List<Text>, at: Int = 0 }

fn History.go_to(edit self, name: Str) {
  @shown.truncate(@at + 1)
  @shown.push(name)
  @at += 1
}

test "every step in a tab's history keeps the case that it showed, whatever is played" {
  set_time_limit(120s)
  var rng = random.new(each(1, 2, 3))
  tabs = [open_tab("/"), open_tab("/")]
  var histories = [History { shown: ["2B-1"] }, History { shown: ["2B-1"] }]
  var last_played = "2B-1"

  for step in 1..=40 {
    turn = rng.below(2)
    tab = tabs[turn]
    edit history = histories[turn]
    current = copy history.shown[history.at]
    var notices = List<Text>()
    match rng.below(10) {
      0..=1 => {
        (link, name, is_mistyped) = links[rng.below(links.size)]

        // A browser takes a visit to its present address as a reload.
        if link != tab.address() { history.go_to(name else last_played) }
        if is_mistyped { notices.push("{no_such_case} ×") }
        tab.visit(link)
      }
      2 => {
        chosen = "2B-{5 + rng.below(16)}"
        if chosen != current { history.go_to(chosen) }
        open_from_shelf(tab, chosen)
      }
      3..=4 => {
        pin(tab, "Acme", "{step}")
        last_played = current
      }
      5..=7 if history.at > 0 => {
        tab.back()
        history.at -= 1
      }
      8 if history.at + 1 < history.shown.size => {
        tab.forward()
        history.at += 1
      }
      else => tab.reload()
    }

    for i, each_tab in tabs { expect_case(each_tab, histories[i].shown[histories[i].at]) }
    expect tab.texts(css(".toast")) == notices
    if not notices.is_empty() { wait(10s) }
  }
}
