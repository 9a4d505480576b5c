import ./samples { sample }

fn link(watcher: Shop, rival: Shop) -> Link { Link { watcher, rival } }

test "a chain has no loop" {
  expect find_loops([]) == []
  expect find_loops([link(:acme, :blotto), link(:blotto, :cedar), link(:acme, :cedar)]) == []
}

test "two loops that share a shop are each listed once" {
  links = [
    link(:etch, :cedar),
    link(:cedar, :inky),
    link(:inky, :etch),
    link(:acme, :cedar),
    link(:cedar, :acme),
    link(:hexa, :acme),
  ]
  expect find_loops(links).map(found => found.in_words())
    == ["Cedar → Inky → Etch → Cedar", "Acme → Cedar → Acme"]
}

test "an arrow is on a listed loop just when arrows lead back to its start" (links: List<Link>) {
  loops = find_loops(links)
  for arrow in links {
    var reached = Set.of([arrow.rival])
    for _ in Shop.all {
      for next in links {
        if reached.has(next.watcher) { reached.add(next.rival) }
      }
    }

    expect loops.any(found => found.has(arrow)) == reached.has(arrow.watcher)
  }
}

// Walks every path that could close into a loop whose earliest shop is the path's first.
fn loops_from(path: [Shop], links: [Link]) -> Int {
  end = path[path.size - 1]
  end.others().filter(next => links.has(link(end, next))).sum(next => {
    if next == path[0] { return 1 }
    if Int(next) < Int(path[0]) or path.has(next) { 0 } else { loops_from(path + [next], links) }
  })
}

test "every loop is counted, and only once" (links: List<Link>) {
  expect count_loops(links) == Shop.all.sum(first => loops_from([first], links))
}

test "a map with every arrow has every loop, and one with none has none" {
  expect count_loops(shop.all_links()) == 125_664 and count_loops([]) == 0
}

test "the sample's loop doubles a price" {
  expect runaway_loops(sample).map(found => (found.in_words(), found.gain(sample)))
    == [("Acme → Cedar → Blotto → Acme", 2.0)]
}

test "a loop that's held down by a cheaper rival isn't a runaway" {
  var market = sample
  market.formulas[Int(Shop.doodle)] = :bot(150, :cheaper(:etch, :folio))
  expect find_loops(market.links()).size == 2
  expect runaway_loops(market) == runaway_loops(sample)
}
