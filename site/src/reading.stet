// How one shop's price came out in an experiment.
import icons { Icon }
import ./rules/formula { Prices }
import ./rules/market { Pin }
import ./rules/money { Cents, dollars, million_dollars }
import ./rules/shop { Shop }

pub type Movement = unmoved | up | down | pinned

pub data Reading { price: Cents, movement: Movement = :unmoved }

// Prices drift even with no pin, so a shop has only moved if it differs from that drift.
pub fn compare(shop: Shop, pin: Pin?, prices: Prices, unpinned: Prices) -> Reading {
  price = prices.at(shop)
  if pin?.shop == shop { return Reading { price, movement: :pinned } }
  if price > unpinned.at(shop) { return Reading { price, movement: :up } }
  if price < unpinned.at(shop) { return Reading { price, movement: :down } }
  Reading { price }
}

pub view PriceTag(reading: Reading) {
  <span
    class="price tag tag-{reading.movement.name}"
    class.long={reading.price >= 10 * million_dollars}
  >
    match reading.movement {
      :up => <span class="sign" role="img" aria-label="higher">"▲"</span>
      :down => <span class="sign" role="img" aria-label="lower">"▼"</span>
      :pinned => <span class="sign" role="img" aria-label="pinned"><Icon name={icons.pin}/></span>
      :unmoved => {}
    }
    {dollars(reading.price)}
  </span>
}
