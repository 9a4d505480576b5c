// Marking a player's map, and awarding stars.
import ./casefile { Casefile }
import ./market { Market }
import ./puzzle { Puzzle }
import ./shop { Link }

pub data Marks { right: List<Link>, wrong: List<Link>, missed: List<Link> }

pub fn mark(market: Market, arrows: [Link]) -> Marks {
  truth = market.links()
  Marks {
    right: truth.filter(link => arrows.has(link)),
    wrong: arrows.filter(link => not truth.has(link)),
    missed: truth.filter(link => not arrows.has(link)),
  }
}

pub type Star = grounded | mapped | thrifty

pub fn earns(puzzle: Puzzle, file: Casefile, star: Star) -> Bool {
  // Giving up earns nothing.
  claim if result { file.outcome is :solved(_) }
  claim if star == :mapped and file.outcome is :solved(_) {
    result == every link: Link { file.arrows.has(link) == puzzle.market.links().has(link) }
  }

  if file.outcome is not :solved(_) { return false }
  marks = mark(puzzle.market, file.arrows)
  match star {
    :grounded => true
    :mapped => marks.wrong.is_empty() and marks.missed.is_empty()
    :thrifty => file.pins.size <= puzzle.par() and file.failed_fixes.is_empty()
  }
}

pub fn count_stars(puzzle: Puzzle, file: Casefile) -> Int {
  Star.all.count(star => earns(puzzle, file, star))
}
