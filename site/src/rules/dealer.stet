// Makes each case's market. The dealer only proposes, and `puzzle.keep` decides.
import random { Rng }
import ./cases { Case, Grade }
import ./formula { Formula, Prices, Watch }
import ./loops { find_loops, runaway_loops }
import ./market { Market }
import ./money { Cents, Percent }
import ./puzzle { Puzzle, keep }
import ./repair { ceiling, history, today }
import ./shop { Shop, shop_count }

// No percentage is divisible by 2 or 5. So each bot between a round pin and a shop uses up exactly
// two of the pin's zeros, which is how a player can tell a direct watcher from a distant one.
const undercuts: List<Percent> = [89, 91, 93, 97, 99]
const markups: List<Percent> = [127, 131, 133, 137, 139, 141, 143, 147, 149, 151, 153, 157, 159]
const everyday_percents: List<Percent> = [83, 87, 89, 91, 93, 97, 99, 103, 109, 113, 121, 133, 141]

const spike_prices: List<Cents> = [50_000, 100_000, 500_000, 2_500_000]
const crash_prices: List<Cents> = [10, 25, 50]

type Kind = one | cheaper | dearer | spike | crash

// A case always gets the same puzzle, so people can share it and come back to it.
pub fn deal(case: Case) -> Puzzle {
  var rng = random.stream(Int(case.grade), case.number)
  loop {
    market = propose(case.grade, edit rng)
    if suits(case.grade, market) and keep(market) is some(puzzle) { return puzzle }
  }
}

fn suits(grade: Grade, market: Market) -> Bool {
  // If nearly every shop were dear, or only those on the loop, today's prices would say too little
  // or too much.
  dear_shops = history(market)[today].cents.count(price => price > ceiling)
  if not 5 <= dear_shops <= 7 { return false }

  guilty = runaway_loops(market).size
  innocent = find_loops(market.links()).size - guilty
  match grade {
    :soft => guilty == 1 and innocent == 0
    :medium => guilty == 1 and innocent >= 1
    :hard => guilty == 2
  }
}

// The shops take their parts in a shuffled order. The first few form the loop, the next are
// bystanders, and the last is left with a steady price.
fn propose(grade: Grade, edit rng: Rng) -> Market {
  var cast = List.filled_by(shop_count, i => Shop.all[i])
  rng.shuffle(edit cast)

  var market = steady_market(edit rng)
  loop_size = if grade == :medium { 4 } else { 3 }
  plant_loop(edit market, cast[..loop_size], edit rng)
  if grade == :hard { plant_second_loop(edit market, cast, edit rng) }

  kinds = bystander_kinds(grade, edit rng)
  for i, kind in kinds {
    shop = cast[shop_count - 2 - i]
    watch = random_watch(kind, shop, edit rng)
    set_bot(edit market, shop, pick(everyday_percents, edit rng), watch)
  }

  market
}

fn steady_market(edit rng: Rng) -> Market {
  var market = Market {
    formulas: [Formula.steady(100); shop_count],
    opening: Prices { cents: [100; shop_count] },
  }

  for i in 0..shop_count {
    price = 129 + 10 * rng.below(18)
    market.opening.cents[i] = price
    market.formulas[i] = :steady(price)
  }

  market
}

// As in real price spirals, one shop undercuts, and the others mark up by more than that.
fn plant_loop(edit market: Market, shops: [Shop], edit rng: Rng) {
  for i, shop in shops {
    percent = if i == 1 { pick(undercuts, edit rng) } else { pick(markups, edit rng) }
    set_bot(edit market, shop, percent, :one(shops[(i + 1) % shops.size]))
  }
}

// This loop shares only its hub with the first, and sleeps until the hub's price spikes.
fn plant_second_loop(edit market: Market, cast: [Shop], edit rng: Rng) {
  [hub, on_first_loop, _, relay, sleeper, ..] = cast else panic("there are nine shops")
  usual = pick(cast[5..], edit rng)
  tripwire = Watch.spike(usual, hub, pick(spike_prices, edit rng))
  set_bot(edit market, hub, pick(markups, edit rng), :dearer(on_first_loop, relay))
  set_bot(edit market, relay, pick(markups, edit rng), :one(sleeper))
  set_bot(edit market, sleeper, pick(undercuts, edit rng), tripwire)
}

fn bystander_kinds(grade: Grade, edit rng: Rng) -> List<Kind> {
  tripwire = pick([Kind.spike, Kind.crash], edit rng)
  match grade {
    :soft => [:one, :one, :one, :cheaper, tripwire]
    :medium => [:dearer, :cheaper, :cheaper, tripwire]
    :hard => [:dearer, :cheaper, :crash]
  }
}

fn random_watch(kind: Kind, shop: Shop, edit rng: Rng) -> Watch {
  [a, b] = rng.sample(shop.others(), 2) else panic("a shop has eight rivals")
  match kind {
    :one => :one(a)
    :cheaper => :cheaper(a, b)
    :dearer => :dearer(a, b)
    :spike => :spike(a, b, pick(spike_prices, edit rng))
    :crash => :crash(a, b, pick(crash_prices, edit rng))
  }
}

fn set_bot(edit market: Market, shop: Shop, percent: Percent, watch: Watch) {
  market.formulas[Int(shop)] = :bot(percent, watch)
}

// Unlike `choice`, `below` is promised to give the same numbers in every release of Stet.
fn pick<T: Copy>(choices: [T], edit rng: Rng) -> T { choices[rng.below(choices.size)] }
