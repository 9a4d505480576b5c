// Whether a player's experiments are enough to work out who watches whom.
import ./formula { Formula, Watch }
import ./market { Market, Pin }
import ./money { Cents, lowest_price, million_dollars, percent_of }
import ./shop { Link, Shop }

// Every arrow can be found, by pinning the shop that it points to at one extreme or the other.
pub fn is_fair(market: Market) -> Bool {
  claim if result {
    every link in market.links() {
      exposes(market, link, million_dollars) or exposes(market, link, lowest_price)
    }
  }

  market.links().all(link => {
    exposes(market, link, million_dollars) or exposes(market, link, lowest_price)
  }) and not Shop.all.any(shop => has_look_alike(market, shop))
}

// A pin exposes a link if the watcher lands on its own percentage of the pinned price, and would
// have landed somewhere else without that link.
pub fn exposes(market: Market, link: Link, price: Cents) -> Bool {
  :bot(percent, _) = market.formula(link.watcher) else return false
  pin = Pin { shop: link.rival, price }
  seen = market.experiment(pin).at(link.watcher)
  seen == percent_of(percent, price)
    and seen != without(market, link).experiment(pin).at(link.watcher)
}

fn without(market: Market, link: Link) -> Market {
  formula = market.formula(link.watcher)
  other = formula.rivals().first_where(rival => rival != link.rival)
  simpler = match (formula, other) {
    (:bot(percent, _), some(rival)) => Formula.bot(percent, :one(rival))
    else => Formula.steady(market.opening.at(link.watcher))
  }

  market.with_formula(link.watcher, simpler)
}

// A look-alike is a formula that leaves out one of the shop's true rivals, and yet gives the same
// prices at every extreme pin. A player who drew it would be marked wrong for no fault of theirs.
fn has_look_alike(market: Market, shop: Shop) -> Bool {
  :bot(percent, truth) = market.formula(shop) else return false
  seen = Shop.all.flat_map(pinned => [million_dollars, lowest_price].map(price => {
    pin = Pin { shop: pinned, price }
    (pin, market.experiment(pin))
  }))

  possible_watches(shop).any(watch => {
    if truth.rivals().all(rival => watch.rivals().has(rival)) { return false }
    other = market.with_formula(shop, :bot(percent, watch))
    seen.all(((pin, prices)) => other.experiment(pin) == prices)
  })
}

fn possible_watches(shop: Shop) -> List<Watch> {
  var watches = shop.others().map(rival => Watch.one(rival))
  for a in shop.others() {
    for b in shop.others() {
      if a == b { continue }
      watches.extend([:cheaper(a, b), :dearer(a, b), :spike(a, b, 100_000), :crash(a, b, 25)])
    }
  }

  watches
}
