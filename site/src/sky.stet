// The top of the page, where the pencil's price climbs out of the atmosphere.
import ./chart { x_of, y_of }
import ./rules/formula { Prices }
import ./rules/money { Cents, briefly, dollars, million_dollars }
import ./rules/repair { ceiling, first_scored_round, today }
import ./rules/shop { Shop }

const altitudes: List<Cents> = [100_000, million_dollars]

// `rounds` runs from the opening to the round that's showing.
pub view Sky(rounds: List<Prices>, children: view()) {
  now = rounds.last() else return

  <section id="sky" class="sky" aria-label="The pencil's price">
    <Ticker round={rounds.size - 1} prices={now}/>
    <Chart rounds={rounds} highest={now.highest()}/>
    <p class="brief">children()</p>
  </section>
}

view Ticker(round: Int, prices: Prices) {
  highest = prices.highest()
  dearest = Shop.all.first_where(shop => prices.at(shop) == highest) else return

  <div class="ticker">
    <p class="listing">"Round {round} · One pencil, at {dearest.title}"</p>
    <p class="price headline" class.grounded={highest <= ceiling}>{dollars(highest)}</p>
    <p class="comparison">"That's about the price of {chart.comparison(highest)}."</p>
  </div>
}

view Chart(rounds: List<Prices>, highest: Cents) {
  <div class="chart">
    <div class="earth" style.top="{y_of(ceiling)}%">
      <span>"Earth: up to {briefly(ceiling)}"</span>
    </div>
    for price in altitudes {
      <div class="altitude" style.top="{y_of(price)}%"><span>{briefly(price)}</span></div>
    }
    <div class="today" style.left="{x_of(today)}%"><span>"Today"</span></div>
    <div class="scored" style.left="{x_of(first_scored_round)}%"><span>"Scored"</span></div>
    <svg
      class="lines"
      viewBox="0 0 100 100"
      preserveAspectRatio="none"
      role="img"
      aria-label="Each shop's price in each round, on a logarithmic scale"
    >
      for shop in Shop.all {
        <polyline class="shop-{shop.name}" points={chart.line_points(rounds, shop)}/>
      }
    </svg>
    <div
      class="pencil"
      class.burning={highest > ceiling}
      style.left="{x_of(rounds.size - 1)}%"
      style.top="{y_of(highest)}%"
      style.rotate="{chart.heading_degrees(rounds)}deg"
    >
      <Pencil/>
    </div>
  </div>
}

view Pencil() {
  <svg viewBox="0 0 110 20" aria-hidden="true">
    <g class="flame">
      <path d="M24 3Q8 2 0 10Q8 18 24 17z" fill="#ff7a33"/>
      <path d="M24 6Q14 6 9 10Q14 14 24 14z" fill="#ffe9a3"/>
    </g>
    <rect x="22" y="2" width="16" height="16" rx="5" fill="#f4899a"/>
    <rect x="33" y="2" width="9" height="16" fill="#c9ced9"/>
    <path d="M36 2v16M39 2v16" stroke="#8f97a8"/>
    <rect x="42" y="2" width="48" height="16" fill="#ffc533"/>
    <rect x="42" y="2" width="48" height="5" fill="#ffdb70"/>
    <rect x="42" y="13" width="48" height="5" fill="#eda812"/>
    <path d="M90 2L110 10L90 18z" fill="#f3d9b1"/>
    <path d="M103 7.2L110 10L103 12.8z" fill="#6d6b7c"/>
  </svg>
}
