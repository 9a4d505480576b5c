// The sheet of graph paper that the map is drawn on.
import ./investigation { investigation }
import ./rules/loops { Loop }
import ./rules/money { briefly }
import ./shop_map { ShopMap }

pub view Board(game: investigation) {
  <section class="board" aria-label="The map">
    <header>
      <p class="caption">
        if game.shown_pin is some(pin) {
          "Round 3, with {pin.shop.title} pinned at {briefly(pin.price)}"
        } else {
          "Round 3, with nobody pinned"
        }
      </p>
      <p class="tally">
        "{game.file.arrows.size} of {game.puzzle.market.links().size} arrows drawn"
      </p>
    </header>
    <ShopMap game={game}/>
    <footer role="status">
      if game.drawn_loops.is_empty() {
        "Drag from a shop to the rival that it watches. Click an arrow to rub it out."
      } else {
        <strong>"Your map has {game.drawn_loops.size.with_noun("loop", "loops")}: "</strong>
        {first_few(game.drawn_loops)}
      }
    </footer>
  </section>
}

fn first_few(loops: [Loop]) -> Text {
  listed = loops[..min(loops.size, 3)].map(found => found.in_words()).join(" · ")
  if loops.size > 3 { "{listed} · …" } else { listed }
}
