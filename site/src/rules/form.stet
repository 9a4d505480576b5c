// What the forms for a pin, a fix and a guess have in common.
import ./formula { Watch }
import ./money { Percent, dollars, highest_price }
import ./shop { Shop }

// A form either gives its answer, or has something that the player still needs to do.
pub type Checked<T> = ready(answer: T) | unready(advice: Text)

pub fn read_percent(typed: Str) -> Percent? { Percent.of(try typed.trim().to_int()) }

pub const percent_advice = "The percentage has to be a whole number from 50 to 200."

pub fn price_advice(price_name: Str) -> Text {
  "Give a {price_name} in whole cents, from $0.01 to {dollars(highest_price)}."
}

// Says what's wrong with a shop's rivals, if anything is.
pub fn rivals_advice(shop: Shop, watch: Watch) -> Text? {
  rivals = watch.rivals()
  if rivals.has(shop) { return "{shop.title} can't watch itself." }
  if rivals.size == 2 and rivals[0] == rivals[1] { return "Choose two different rivals." }
  none
}
