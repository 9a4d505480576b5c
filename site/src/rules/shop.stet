// The nine shops, and who watches whom.
import json { Json }

pub const shop_count = 9

pub table Shop | title: Str {
  acme         | "Acme"
  blotto       | "Blotto"
  cedar        | "Cedar"
  doodle       | "Doodle"
  etch         | "Etch"
  folio        | "Folio"
  gumbo        | "Gumbo"
  hexa         | "Hexa"
  inky         | "Inky"
}

pub Shop is Json

pub fn Shop.others(self) -> List<Shop> {
  claim every shop: Shop { result.has(shop) == (shop != self) }

  Shop.all.filter(other => other != self)
}

// The watcher's bot reads the rival's price. On the map, it's an arrow from watcher to rival.
pub data Link { watcher: Shop, rival: Shop } where watcher != rival
pub Link is Json

pub fn Link.in_words(self) -> Text { "{@watcher.title} watches {@rival.title}" }

pub fn all_links() -> List<Link> {
  claim every link: Link { result.has(link) }

  var links = List<Link>()
  for watcher in Shop.all {
    for rival in Shop.all {
      if rival != watcher { links.push(Link { watcher, rival }) }
    }
  }

  links
}
