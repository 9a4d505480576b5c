// Whether a player's experiments are enough to work out who watches whom.
import ./formula { Formula, Watch }
import ./market { Market, Pin }
import ./money { Cents, lowest_price, million_dollars, percent_of }
import ./shop { Link, Shop }

// Every arrow can be found, by pinning the shop that it points to at one extreme or the other.
pub fn is_fair(market: Market) -> Bool {
  spec all_show = every link in market.links() {
    exposes(market, link, 100_000_000) or exposes(market, link, 1)
  }

  claim result == (all_show and every shop: Shop { not has_look_alike(market, shop) })

  market.links().all(link => {
    exposes(market, link, million_dollars) or exposes(market, link, lowest_price)
  }) and not Shop.all.any(shop => has_look_alike(market, shop))
}

// A pin exposes a link if the watcher lands on its own percentage of the pinned price, and would
// have landed somewhere else without that link.
pub fn exposes(market: Market, link: Link, price: Cents) -> Bool {
  spec held = Pin { shop: link.rival, price }
  spec landed = market.experiment(held).at(link.watcher)
  claim result
    == (market.links().has(link)
      and market.formula(link.watcher) is :bot(own_percent, _)
      and landed == percent_of(own_percent, price)
      and landed != without(market, link).experiment(held).at(link.watcher))

  :bot(percent, watch) = market.formula(link.watcher) else return false
  if not watch.rivals().has(link.rival) { return false }
  pin = Pin { shop: link.rival, price }
  seen = market.experiment(pin).at(link.watcher)
  seen == percent_of(percent, price)
    and seen != without(market, link).experiment(pin).at(link.watcher)
}

// The watcher is left copying its other rival, or at its opening price if it has no other.
fn without(market: Market, link: Link) -> Market {
  claim result.opening == market.opening
  claim every shop: Shop {
    shop == link.watcher or result.formula(shop) == market.formula(shop)
  }

  claim if market.links().has(link) {
    every other: Link {
      result.links().has(other) == (market.links().has(other) and other != link)
    }
  }

  claim match result.formula(link.watcher) {
    :bot(percent, watch) =>
      watch is :one(_) and market.formula(link.watcher) is :bot(same, _) and percent == same
    :steady(price) => price == market.opening.at(link.watcher)
  }

  formula = market.formula(link.watcher)
  other = formula.rivals().first_where(rival => rival != link.rival)
  simpler = match (formula, other) {
    (:bot(percent, _), some(rival)) => Formula.bot(percent, :one(rival))
    else => Formula.steady(market.opening.at(link.watcher))
  }

  market.with_formula(link.watcher, simpler)
}

// A look-alike is a formula that leaves out one of the shop's true rivals, and yet gives the same
// prices at every extreme pin. A player who drew it would be judged wrong for no fault of theirs.
fn has_look_alike(market: Market, shop: Shop) -> Bool {
  claim result
    == (market.formula(shop) is :bot(own_percent, own_watch)
      and any watch in possible_watches(shop) {
        (any rival in own_watch.rivals() { not watch.rivals().has(rival) })
          and same_at_extremes(market, market.with_formula(shop, :bot(own_percent, watch)))
      })

  :bot(percent, truth) = market.formula(shop) else return false
  seen = extreme_pins().map(pin => (pin, market.experiment(pin)))

  possible_watches(shop).any(watch => {
    if truth.rivals().all(rival => watch.rivals().has(rival)) { return false }
    other = market.with_formula(shop, :bot(percent, watch))
    seen.all(((pin, prices)) => other.experiment(pin) == prices)
  })
}

spec fn same_at_extremes(one: Market, another: Market) -> Bool {
  every pin in extreme_pins() { one.experiment(pin) == another.experiment(pin) }
}

fn extreme_pins() -> List<Pin> {
  claim every pin: Pin {
    result.has(pin) == (pin.price == 100_000_000 or pin.price == 1)
  }

  var pins = List<Pin>()
  for shop in Shop.all {
    pins.push(Pin { shop, price: million_dollars })
    pins.push(Pin { shop, price: lowest_price })
  }

  pins
}

fn possible_watches(shop: Shop) -> List<Watch> {
  claim every a in shop.others() { result.has(:one(a)) }
  claim every a in shop.others() {
    every b in shop.others() {
      a == b
        or (result.has(:cheaper(a, b))
          and result.has(:dearer(a, b))
          and result.has(:spike(a, b, 100_000))
          and result.has(:crash(a, b, 25)))
    }
  }

  var watches = shop.others().map(rival => Watch.one(rival))
  for a in shop.others() {
    for b in shop.others() {
      if a == b { continue }
      watches.extend([:cheaper(a, b), :dearer(a, b), :spike(a, b, 100_000), :crash(a, b, 25)])
    }
  }

  watches
}
