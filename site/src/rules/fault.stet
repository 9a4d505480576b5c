// Where a working first parts from the real prices.
import ./observation { Observation, Round }
import ./shop { Shop }
import ./working { Stage }

// Whether the shop has a line in that round, whose real price is shown and isn't the predicted one.
pub fn differs(stages: [Stage; 4], real: Observation, round: Round, shop: Shop) -> Bool {
  claim result
    == (stages[round].shops.has(shop)
      and real.at(round, shop) is some(price)
      and stages[round].forecast.at(shop) != price)

  price = real.at(round, shop) else return false
  stages[round].shops.has(shop) and stages[round].forecast.at(shop) != price
}

pub type Fault = nowhere | hidden | first_at(round: Round, shops: List<Shop>)

// A hidden price may be the first that differs, so nothing is blamed in its round or after it.
pub fn find_fault(stages: [Stage; 4], real: Observation) -> Fault {
  claim (result == :nowhere) == every round in 0..=3 { agrees(stages, real, round) }
  claim (result == :hidden) == any round in 0..=3 {
    has_hidden(stages, real, round) and every earlier in 0..round { agrees(stages, real, earlier) }
  }

  claim if result is :first_at(round, shops) {
    not shops.is_empty()
      and shops == Shop.all.filter(shop => differs(stages, real, round, shop))
      and every earlier in 0..round { agrees(stages, real, earlier) }
  }

  for round, stage in stages {
    if stage.shops.any(shop => real.at(round, shop) is none) { return :hidden }
    shops = Shop.all.filter(shop => differs(stages, real, round, shop))
    if not shops.is_empty() { return :first_at(round, shops) }
  }

  :nowhere
}

spec fn has_hidden(stages: [Stage; 4], real: Observation, round: Round) -> Bool {
  any shop in stages[round].shops { real.at(round, shop) is none }
}

// Each of the round's lines shows its real price, and that's the predicted one.
spec fn agrees(stages: [Stage; 4], real: Observation, round: Round) -> Bool {
  every shop in stages[round].shops {
    real.at(round, shop) is some(price) and stages[round].forecast.at(shop) == price
  }
}

pub fn Fault.in_words(self) -> Text {
  match self {
    :nowhere => "Every step agrees."
    :hidden => "Some real prices are hidden until the case closes, so there's no telling yet whether it goes wrong before round 3."
    :first_at(round, shops) => "It first goes wrong at {listed(shops)}, in round {round}."
  }
}

fn listed(shops: [Shop]) -> Text {
  titles = shops.map(shop => shop.title)
  last = titles.size - 1
  if last == 0 { titles[0] } else { "{titles[..last].join(", ")} and {titles[last]}" }
}
