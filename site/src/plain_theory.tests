// The rules of a theory, written plainly from README.md. It works back from one price, where the
// game works forward a round at a time, and shares no arithmetic with it.
import ./rules/formula { Formula }
import ./rules/market { Pin }
import ./rules/shop { Shop }

// All that a player knows before an experiment, from Acme to Inky.
pub data Paper { guesses: List<Formula?>, opening: List<Int>, pin: Pin? }

pub fn Paper.price(self, shop: Shop, round: Int) -> Int? {
  if @pin is some(held) and held.shop == shop { return Int(held.price) }
  if round == 0 { return @opening[Int(shop)] }
  match try @guesses[Int(shop)] {
    :steady(price) => Int(price)
    :bot(percent, watch) => {
      last = round - 1
      copied = match watch {
        :one(a) => try @price(a, last)
        :cheaper(a, b) => min(try @price(a, last), try @price(b, last))
        :dearer(a, b) => max(try @price(a, last), try @price(b, last))
        :spike(a, b, above) => try @price(if (try @price(b, last)) > above { b } else { a }, last)
        :crash(a, b, below) => try @price(if (try @price(b, last)) < below { b } else { a }, last)
      }

      hundredths = copied * percent
      min(hundredths / 100 + (if hundredths % 100 < 50 { 0 } else { 1 }), 99_999_999_999)
    }
  }
}

// Whether a shop's price in a round is a line in the working of the target's price in round 3.
pub fn Paper.has_line(self, target: Shop, shop: Shop, round: Int) -> Bool {
  if round == 3 { return shop == target }
  Shop.all.any(watcher => {
    if @pin?.shop == watcher or not @has_line(target, watcher, round + 1) { return false }
    match @guesses[Int(watcher)] {
      some(:bot(_, :one(a))) => shop == a
      some(:bot(_, :cheaper(a, b) | :dearer(a, b))) => shop == a or shop == b
      some(:bot(_, :spike(a, b, above))) =>
        shop == b or (shop == a and @price(b, round) is some(price) and price <= above)
      some(:bot(_, :crash(a, b, below))) =>
        shop == b or (shop == a and @price(b, round) is some(price) and price >= below)
      else => false
    }
  })
}
