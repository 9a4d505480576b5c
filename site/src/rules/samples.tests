// A market that's small enough to work out by hand.
import ./formula { Prices }
import ./market { Market }
import ./repair { Fix }

// Acme, Blotto and Cedar are a loop that doubles every three rounds. Doodle and Etch hang off it in
// a chain, and Folio is steady. Gumbo, Hexa and Inky only notice the loop at extreme prices.
pub const sample = Market {
  formulas: [
    :bot(200, :one(:cedar)),
    :bot(100, :one(:acme)),
    :bot(100, :one(:blotto)),
    :bot(90, :one(:cedar)),
    :bot(110, :one(:doodle)),
    :steady(150),
    :bot(90, :cheaper(:folio, :acme)),
    :bot(100, :spike(:folio, :blotto, 100_000)),
    :bot(100, :crash(:folio, :etch, 25)),
  ],
  opening: Prices { cents: [200, 210, 220, 230, 240, 150, 160, 170, 180] },
}

pub const good_fix = Fix { shop: :acme, percent: 100, watch: :one(:folio) }
pub const bad_fix = Fix { shop: :doodle, percent: 100, watch: :one(:folio) }
