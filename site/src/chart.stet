// Where things go on the chart of prices. Both axes run from 0 to 100.
import ./rules/formula { Prices }
import ./rules/money { Cents }
import ./rules/repair { last_round }
import ./rules/shop { Shop }

// The scale is logarithmic, from a cent at the bottom to a billion dollars at the top.
const decades = 11.0

pub fn x_of(round: Int) -> F64 { F64(round) * 100.0 / F64(last_round) }

pub fn y_of(price: Cents) -> F64 { 100.0 - F64(price).log10() * 100.0 / decades }

pub fn line_points(rounds: [Prices], shop: Shop) -> Text {
  var points = List<Text>()
  for round, prices in rounds {
    points.push("{x_of(round).to_fixed(0)},{y_of(prices.at(shop)).to_fixed(1)}")
  }

  points.join(" ")
}

// The pencil points along the last few rounds, since a single round's change is jumpy.
pub fn heading_degrees(rounds: [Prices]) -> F64 {
  [.., earlier, _, _, latest] = rounds else return 0.0
  ((y_of(latest.highest()) - y_of(earlier.highest())) * 4.5).clamp(-50.0, 50.0)
}

pub table comparison(price: Cents) -> Str {
  0..=2000                      => "a pencil"
  2001..=9999                   => "dinner for two"
  10_000..=59_999               => "a bicycle"
  60_000..=299_999              => "a laptop"
  300_000..=1_999_999           => "a used car"
  2_000_000..=14_999_999        => "a grand piano"
  15_000_000..=99_999_999       => "a house"
  100_000_000..=499_999_999     => "a lighthouse"
  500_000_000..=1_999_999_999   => "a private island"
  2_000_000_000..=9_999_999_999 => "a seat on a rocket"
  else                          => "the pencil factory"
}
