// Steps for drawing arrows, and for reading them off the map.
import test_tabs { BrowserTab, css, role }
import ../rules/shop { Link, Shop }
import ./playing { pin }

// Ticks the watchers of a shop, which has to be pinned first.
pub fn tick(tab: BrowserTab, rival: Str, watchers: [Str]) {
  for watcher in watchers { tab.click(role(:checkbox, "{watcher} watches {rival}")) }
}

pub fn draw_true_map(tab: BrowserTab) {
  for (rival, watchers) in [
    ("Acme", "Folio"),
    ("Blotto", "Hexa"),
    ("Cedar", "Blotto"),
    ("Doodle", "Cedar"),
    ("Folio", "Blotto Gumbo Inky"),
    ("Gumbo", "Acme Cedar"),
    ("Inky", "Etch"),
  ] {
    pin(tab, rival, "1,000,000")
    tick(tab, rival, watchers.words().list())
  }
}

// Types the rival's initial on the watcher, which draws that arrow or rubs it out.
pub fn type_arrow(tab: BrowserTab, watcher: Shop, rival: Shop) {
  tab.press_in(css(".shop.shop-{watcher.name}"), rival.name[..1])
}

pub fn drag_arrow(tab: BrowserTab, watcher: Shop, rival: Shop) {
  tab.drag(css(".shop.shop-{watcher.name}"), css(".shop.shop-{rival.name}"))
}

// Whether the player's map has this link, in any ink.
pub fn is_drawn(tab: BrowserTab, link: Link) -> Bool {
  tab.count(css(".arrow[aria-label='{link.in_words()}']")) == 1
}

// Whether an arrow has this label and this ink, on the player's map or in the answers.
pub fn has_arrow(tab: BrowserTab, label: Str, ink: Str) -> Bool {
  tab.count(css(".ink-{ink}[aria-label='{label}']")) == 1
}

pub fn has_just_arrows(tab: BrowserTab, labels: [Str], ink: Str = "pencil") -> Bool {
  tab.count(css(".arrow")) == labels.size and labels.all(label => has_arrow(tab, label, ink))
}
