// The formulas by which the bots set their prices.
import json { Json }
import ./money { Cents, Percent, briefly, percent_of }
import ./shop { Shop, shop_count }

// What every shop charges in one round.
pub data Prices { cents: [Cents; shop_count] }

pub fn Prices.at(self, shop: Shop) -> Cents { @cents[Int(shop)] }

pub fn Prices.highest(self) -> Cents {
  claim every shop: Shop { @at(shop) <= result }
  claim any shop: Shop { @at(shop) == result }

  @cents.max() else panic("there are nine shops")
}

// How a bot chooses the one rival that it copies in a round. The last two are tripwires, which
// ignore the other rival until its price is extreme.
pub type Watch =
  | one(rival: Shop)
  | cheaper(first: Shop, second: Shop)
  | dearer(first: Shop, second: Shop)
  | spike(usual: Shop, other: Shop, above: Cents)
  | crash(usual: Shop, other: Shop, below: Cents)

pub Watch is Json

pub fn Watch.rivals(self) -> List<Shop> {
  claim every shop: Shop { result.has(shop) == names(self, shop) }

  match self {
    :one(rival) => [rival]
    :cheaper(a, b) | :dearer(a, b) | :spike(a, b, _) | :crash(a, b, _) => [a, b]
  }
}

// Whether a shop is written in a watch, in any place.
spec fn names(watch: Watch, shop: Shop) -> Bool {
  match watch {
    :one(rival) => shop == rival
    :cheaper(a, b) | :dearer(a, b) => shop == a or shop == b
    :spike(usual, other, _) | :crash(usual, other, _) => shop == usual or shop == other
  }
}

pub fn Watch.copied(self, prices: Prices) -> Shop {
  claim @rivals().has(result)
  claim if self is :cheaper(a, b) { prices.at(result) == min(prices.at(a), prices.at(b)) }
  claim if self is :dearer(a, b) { prices.at(result) == max(prices.at(a), prices.at(b)) }

  // A tripwire trips only past its threshold, so a price that's just on it doesn't.
  claim if self is :spike(usual, other, above) {
    result == if prices.at(other) <= above { usual } else { other }
  }

  claim if self is :crash(usual, other, below) {
    result == if prices.at(other) >= below { usual } else { other }
  }

  match self {
    :one(rival) => rival
    :cheaper(a, b) => if prices.at(b) < prices.at(a) { b } else { a }
    :dearer(a, b) => if prices.at(b) > prices.at(a) { b } else { a }
    :spike(usual, other, above) => if prices.at(other) > above { other } else { usual }
    :crash(usual, other, below) => if prices.at(other) < below { other } else { usual }
  }
}

pub type Formula = steady(price: Cents) | bot(percent: Percent, watch: Watch)
pub Formula is Json

pub fn Formula.rivals(self) -> List<Shop> {
  claim every shop: Shop {
    result.has(shop) == (self is :bot(_, watch) and names(watch, shop))
  }

  match self {
    :steady(_) => []
    :bot(_, watch) => watch.rivals()
  }
}

pub fn Formula.price(self, previous: Prices) -> Cents {
  claim if self is :steady(price) { result == price }
  claim if self is :bot(percent, watch) {
    result == percent_of(percent, previous.at(watch.copied(previous)))
  }

  match self {
    :steady(price) => price
    :bot(percent, watch) => percent_of(percent, previous.at(watch.copied(previous)))
  }
}

// A formula hides nothing beyond its arrows: no other shop's price makes any difference to it.
pub proof fn reads_only_its_rivals(formula: Formula, one: Prices, another: Prices) {
  require every rival in formula.rivals() { one.at(rival) == another.at(rival) }
  claim formula.price(one) == formula.price(another)
}

pub fn Formula.in_words(self) -> Text {
  match self {
    :steady(price) => "always {briefly(price)}"
    :bot(percent, watch) => "{percent}% of {watch.in_words()}"
  }
}

fn Watch.in_words(self) -> Text {
  match self {
    :one(rival) => rival.title
    :cheaper(a, b) => "the cheaper of {a.title} and {b.title}"
    :dearer(a, b) => "the dearer of {a.title} and {b.title}"
    :spike(usual, other, above) =>
      "{usual.title}, or of {other.title} while that's over {briefly(above)}"
    :crash(usual, other, below) =>
      "{usual.title}, or of {other.title} while that's under {briefly(below)}"
  }
}
