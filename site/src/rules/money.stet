// Prices, the one rule for rounding them, and how they're written.

// The shops' listing forms take anything from a cent to $999,999,999.99.
pub const lowest_price = 1
pub const highest_price = 99_999_999_999
pub const million_dollars = 100_000_000

pub type Cents = Int where lowest_price <= it <= highest_price
pub type Percent = Int where 50 <= it <= 200

// The other claims take these limits for granted.
pub proof fn limits_are_as_published(number: Int) {
  claim (Cents.of(number) is not none) == (1 <= number <= 99_999_999_999)
  claim (Percent.of(number) is not none) == (50 <= number <= 200)
}

// Rounds to the nearest cent, and half a cent goes up. This is the only rounding in the market.
pub fn percent_of(percent: Percent, price: Cents) -> Cents {
  spec hundredths = price * percent
  claim if hundredths <= 99_999_999_999 * 100 { -50 < result * 100 - hundredths <= 50 }
  claim if hundredths > 99_999_999_999 * 100 { result == 99_999_999_999 }

  // Rounding never turns an undercut into a rise, or a markup into a discount.
  claim if percent <= 100 { result <= price }
  claim if percent >= 100 { result >= price }

  min((price * percent + 50) / 100, highest_price)
}

// Rounding never swaps two prices, so a bot can't charge less because its rival charged more.
pub proof fn rounding_keeps_order(percent: Percent, low: Cents, high: Cents) {
  require low <= high
  claim percent_of(percent, low) <= percent_of(percent, high)
}

pub fn dollars(price: Cents) -> Text {
  "${(price / 100).with_commas()}.{(price % 100).zero_pad(2)}"
}

// Leaves out what a person wouldn't say aloud, as in "25¢" or "$1,000".
pub fn briefly(price: Cents) -> Text {
  if price < 100 { return "{price}¢" }
  if price % 100 == 0 { "${(price / 100).with_commas()}" } else { dollars(price) }
}

// Reads a price as someone would type it, such as "$1,000", "2.5", ".05" or "5¢".
pub fn read_price(typed: Str) -> Cents? {
  claim never panics

  text = typed.trim()
  if text.strip_suffix("¢") is some(cents) { return Cents.of(try cents.parse_digits(10)) }

  (whole, fraction) = (text.strip_prefix("$") else text).cut('.')
  whole_dollars = try read_dollars(whole)
  if whole_dollars > highest_price { return none }
  Cents.of(whole_dollars * 100 + (try read_cents(fraction else "")))
}

// A comma may only separate thousands, so that "1,50" isn't taken for $150.
fn read_dollars(text: Str) -> Int? {
  if text.is_empty() { return 0 }
  number = try text.replace(",", "").parse_digits(10)
  if text.has(',') and text != number.with_commas() { return none }
  number
}

fn read_cents(text: Str) -> Int? {
  if text.size > 2 { return none }
  text.pad_end(2, fill: '0').parse_digits_max(10, 99)
}
