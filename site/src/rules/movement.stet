// How one shop's price came out in an experiment.
import ./formula { Prices }
import ./market { Pin }
import ./money { Cents }
import ./shop { Shop }

pub type Movement = unmoved | up | down | pinned

pub data Reading { price: Cents, movement: Movement = :unmoved }

// Prices drift even with no pin, so a shop has only moved if it differs from that drift.
pub fn compare(shop: Shop, pin: Pin?, prices: Prices, unpinned: Prices) -> Reading {
  spec is_pinned = pin is some(held) and held.shop == shop
  claim result.price == prices.at(shop)
  claim (result.movement == :pinned) == is_pinned
  claim (result.movement == :up) == (not is_pinned and prices.at(shop) > unpinned.at(shop))
  claim (result.movement == :down) == (not is_pinned and prices.at(shop) < unpinned.at(shop))

  price = prices.at(shop)
  if pin?.shop == shop { return Reading { price, movement: :pinned } }
  if price > unpinned.at(shop) { return Reading { price, movement: :up } }
  if price < unpinned.at(shop) { return Reading { price, movement: :down } }
  Reading { price }
}
