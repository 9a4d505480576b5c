// The sheet of graph paper that the map is drawn on.
import ./arrows { Legend }
import ./investigation { investigation }
import ./rules/loops { Loop }
import ./rules/money { briefly }
import ./rules/repair { today }
import ./shop_map { ShopMap }

pub view Board(game: investigation) {
  <section id="board" class="board" aria-label="The map">
    <header>
      <p class="caption"><Caption game={game}/></p>
      <p class="tally">
        "{game.file.arrows.size} of {game.puzzle.market.links().size} arrows drawn"
      </p>
    </header>
    <ShopMap game={game}/>
    <footer role="status">
      if game.shows_verdict {
        <Legend/>
      } else if game.drawn_loops.is_empty() {
        "Drag from a shop to the rival that it watches, or type that rival's initial. "
        "Click an arrow to rub it out."
      } else {
        count = loops.count_loops(game.file.arrows)
        <strong>"Your map has {count.with_noun("loop", "loops")}: "</strong>
        {first_few(game.drawn_loops, count)}
      }
    </footer>
  </section>
}

view Caption(game: investigation) {
  if game.shows_experiment {
    if game.shown_pin is some(pin) {
      "Round 3, with {pin.shop.title} pinned at {briefly(pin.price)}"
    } else {
      "Round 3, with nobody pinned"
    }
  } else if game.charted_fix is some(fix) and game.round > today {
    "Round {game.round}, with {fix.shop.title}'s formula changed"
  } else {
    "Round {game.round}, with the bots left alone"
  }
}

fn first_few(shortest: [Loop], count: Int) -> Text {
  listed = shortest[..min(shortest.size, 3)].map(found => found.in_words())
  if listed.size < count { "{listed.join(" · ")} · …" } else { listed.join(" · ") }
}
