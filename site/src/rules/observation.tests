import ../plain_market { prices_in }
import ./samples { sample }

// Gives a shop's price in each round, when Acme is pinned at $10.
fn seen_prices(shop: Shop, is_closed: Bool) -> List<Cents?> {
  seen = observe(sample, Pin { shop: :acme, price: 1000 }, is_closed)
  List.filled_by(4, round => seen.at(round, shop))
}

test seen_prices {
  :cedar, true  => [220, 210, 1000, 1000]
  :cedar, false => [220, none, none, 1000]
  :acme, false  => [1000, 1000, 1000, 1000]
  :folio, false => [150, none, none, 150]
}

test "a closed case's prices agree with a plain model" (market: Market, pin: Pin?) {
  seen = observe(market, pin, true)
  for round in 0..=3 {
    expect Shop.all.filter_map(shop => seen.at(round, shop).map(price => Int(price)))
      == prices_in(market, pin, round)
  }
}
