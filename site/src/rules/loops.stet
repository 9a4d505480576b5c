// Finding the loops in a set of arrows, and the ones that drive a market's prices up.
import ./market { Market }
import ./money { Percent, million_dollars }
import ./repair { ceiling, history, today }
import ./shop { Link, Shop }

// Each shop watches the next, and the last watches the first.
pub data Loop { shops: List<Shop> }

pub fn Loop.has(self, link: Link) -> Bool {
  at = @shops.find(link.watcher) else return false
  @shops[(at + 1) % @shops.size] == link.rival
}

pub fn Loop.in_words(self) -> Text { (@shops + @shops[..1]).map(shop => shop.title).join(" → ") }

pub fn Loop.percents(self, market: Market) -> List<Percent> {
  @shops.filter_map(shop => if market.formula(shop) is :bot(percent, _) { percent } else { none })
}

// What a price is multiplied by on each trip round the loop.
pub fn Loop.gain(self, market: Market) -> F64 {
  var gain = 1.0
  for percent in @percents(market) { gain *= F64(percent) / 100.0 }
  gain
}

// Gives the shortest loop through each arrow. A scribbled map can have 125,664 loops in all, which
// is why this doesn't list every one.
pub fn find_loops(links: [Link]) -> List<Loop> {
  var loops = List<Loop>()
  for link in links {
    path = shortest_path(links, link.rival, link.watcher) else continue
    found = Loop { shops: from_first_shop(path) }
    if not loops.has(found) { loops.push(found) }
  }

  loops
}

// Counts every loop, including those that `find_loops` leaves out, each from its earliest shop.
pub fn count_loops(links: [Link]) -> Int {
  arrows = Set.of(links)
  Shop.all.sum(first => count_loops_from(first, arrows))
}

// A path matters only by where it ends and which shops it has passed, which are the bits of an Int.
// So paths that agree on those are counted together, and there are never more than a few hundred.
fn count_loops_from(first: Shop, arrows: Set<Link>) -> Int {
  var count = 0, paths = Map<(Shop, Int), Int>()
  paths[(first, 0)] = 1
  while not paths.is_empty() {
    var longer = Map<(Shop, Int), Int>()
    for (end, passed), ways in paths {
      for arrow in arrows {
        if arrow.watcher != end { continue }
        bit = 1 << Int(arrow.rival)
        if arrow.rival == first {
          count += ways
        } else if Int(arrow.rival) > Int(first) and (passed & bit) == 0 {
          longer.get_or_insert((arrow.rival, passed | bit), 0) += ways
        }
      }
    }

    paths = longer
  }

  count
}

// A loop is always written from the same shop, so that it's listed only once.
fn from_first_shop(shops: [Shop]) -> List<Shop> {
  start = shops.find_where(shop => shops.all(other => Int(shop) <= Int(other))) else return []
  shops[start..] + shops[..start]
}

fn shortest_path(links: [Link], from: Shop, to: Shop) -> List<Shop>? {
  var paths = Deque<List<Shop>>(), reached = Set.of([from])
  paths.push_back([from])
  while paths.pop_front() is some(path) {
    end = path[path.size - 1]
    if end == to { return path }
    for link in links {
      if link.watcher != end or reached.has(link.rival) { continue }
      reached.add(link.rival)
      paths.push_back(path + [link.rival])
    }
  }

  none
}

// A loop runs away if it multiplies a price, and its shops pass a high price all the way round.
pub fn runaway_loops(market: Market) -> List<Loop> {
  now = history(market)[today]
  rising = market.links().filter(link => now.at(link.rival) > ceiling and follows_up(market, link))
  find_loops(rising).filter(found => found.gain(market) > 1.0)
}

fn follows_up(market: Market, link: Link) -> Bool {
  :bot(_, watch) = market.formula(link.watcher) else return false
  var prices = market.opening
  prices.cents[Int(link.rival)] = million_dollars
  watch.copied(prices) == link.rival
}
