// Judging a player's map, and awarding stars.
import ./casefile { Casefile }
import ./market { Market }
import ./puzzle { Puzzle }
import ./shop { Link }

pub data JudgedMap { right: List<Link>, wrong: List<Link>, missed: List<Link> }

pub fn judge_map(market: Market, arrows: [Link]) -> JudgedMap {
  claim every link: Link {
    spec is_true = market.formula(link.watcher).rivals().has(link.rival)
    spec is_drawn = arrows.has(link)
    result.right.has(link) == (is_true and is_drawn)
      and result.wrong.has(link) == (is_drawn and not is_true)
      and result.missed.has(link) == (is_true and not is_drawn)
  }

  truth = market.links()
  JudgedMap {
    right: truth.filter(link => arrows.has(link)),
    wrong: arrows.filter(link => not truth.has(link)),
    missed: truth.filter(link => not arrows.has(link)),
  }
}

pub type Star = grounded | mapped | thrifty

pub fn earns(puzzle: Puzzle, file: Casefile, star: Star) -> Bool {
  // Giving up earns nothing.
  claim if result { file.outcome is :solved(_) }
  claim if star == :grounded { result == (file.outcome is :solved(_)) }
  claim if star == :thrifty and file.outcome is :solved(_) {
    result == (file.pins.size <= puzzle.allowance() and file.failed_fixes.size == 0)
  }

  // Whatever the case, thirteen pins are never too many, and twenty-three always are.
  claim if star == :thrifty and file.outcome is :solved(_) and file.failed_fixes.size == 0 {
    (result or file.pins.size > 13) and (not result or file.pins.size < 23)
  }

  claim if star == :mapped and file.outcome is :solved(_) {
    result == every link: Link { file.arrows.has(link) == puzzle.market.links().has(link) }
  }

  if file.outcome is not :solved(_) { return false }
  judged = judge_map(puzzle.market, file.arrows)
  match star {
    :grounded => true
    :mapped => judged.wrong.is_empty() and judged.missed.is_empty()
    :thrifty => file.pins.size <= puzzle.allowance() and file.failed_fixes.is_empty()
  }
}

pub fn count_stars(puzzle: Puzzle, file: Casefile) -> Int {
  claim result
    == one_if(earns(puzzle, file, :grounded))
      + one_if(earns(puzzle, file, :mapped))
      + one_if(earns(puzzle, file, :thrifty))

  Star.all.count(star => earns(puzzle, file, star))
}

spec fn one_if(condition: Bool) -> Int {
  if condition { 1 } else { 0 }
}
