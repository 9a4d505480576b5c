// A player's guesses at the shops' formulas.
import json { Json }
import ./formula { Formula }
import ./shop { Link, Shop, shop_count }

pub data Guess { shop: Shop, formula: Formula } where is_allowed(shop, formula)

// A guess's rivals differ from each other and from its shop.
pub fn is_allowed(shop: Shop, formula: Formula) -> Bool {
  claim result == match formula {
    :steady(_) => true
    :bot(_, :one(a)) => a != shop
    :bot(_, :cheaper(a, b) | :dearer(a, b) | :spike(a, b, _) | :crash(a, b, _)) =>
      a != shop and b != shop and a != b
  }

  rivals = formula.rivals()
  not rivals.has(shop) and (rivals.size < 2 or rivals[0] != rivals[1])
}

// Whether the arrows from the guess's shop go to just its rivals.
pub fn Guess.matches_map(self, arrows: [Link]) -> Bool {
  claim result == every link: Link {
    link.watcher != @shop or arrows.has(link) == @formula.rivals().has(link.rival)
  }

  Shop.all.all(rival => {
    rival == @shop or arrows.has(Link { watcher: @shop, rival }) == @formula.rivals().has(rival)
  })
}

// It has a place for each shop, from Acme to Inky.
pub type Theory { formulas: [Formula?; shop_count] }
  claim every shop in Shop.all {
    if @formulas[Int(shop)] is some(formula) { is_allowed(shop, formula) }
  }

pub Theory is Json

pub fn Theory.new() -> Theory {
  claim every shop: Shop { result.formula(shop) is none }

  Theory { formulas: [none; shop_count] }
}

pub fn Theory.formula(self, shop: Shop) -> Formula? { @formulas[Int(shop)] }

pub fn Theory.write(edit self, guess: Guess) {
  claim @formula(guess.shop) == guess.formula
  claim every other: Shop {
    other == guess.shop or @formula(other) == old @formula(other)
  }

  @formulas[Int(guess.shop)] = guess.formula
}

pub fn Theory.rub_out(edit self, shop: Shop) {
  claim @formula(shop) is none
  claim every other: Shop { other == shop or @formula(other) == old @formula(other) }

  @formulas[Int(shop)] = none
}
