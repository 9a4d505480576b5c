// All that a player has done in one case. Results aren't kept, since the market gives them again.
import json { Json }
import ./market { Market, Pin }
import ./repair { Fix, holds }
import ./shop { Link, Shop }
import ./theory { Guess, Theory }

pub type Outcome = open | solved(fix: Fix) | revealed
pub Outcome is Json

// Closing a case shows its answers, so nothing in a closed file can change.
pub type Casefile {
  pub readonly pins: List<Pin> = [],
  pub readonly arrows: List<Link> = [],
  pub readonly failed_fixes: List<Fix> = [],
  pub readonly outcome: Outcome = :open,
  pub readonly is_replay: Bool = false,
  pub readonly theory: Theory = Theory(),

  // This tells a game from an earlier one of the same case that was played in just the same way.
  pub readonly game_number: Int = 1,
}
  claim every method { old @outcome == :open or self == old self }

  // What counts against the star for thrift can't be taken back.
  claim every method {
    @pins.starts_with(old @pins) and @failed_fixes.starts_with(old @failed_fixes)
  }

  // No move passes a replay off as a first try, or makes a first try look like a replay.
  claim every method { @is_replay == old @is_replay }
  claim every method { @game_number == old @game_number }

pub Casefile is Json

pub fn Casefile.new(is_replay: Bool = false) -> Casefile {
  claim result == Casefile { pins: [], arrows: [], failed_fixes: [], outcome: :open, is_replay }
  claim every shop: Shop { result.theory.formula(shop) is none }

  Casefile { is_replay }
}

pub fn Casefile.is_open(self) -> Bool {
  claim result == (@outcome is not :solved(_) and @outcome != :revealed)

  @outcome == :open
}

pub fn Casefile.is_untouched(self) -> Bool {
  self == Casefile { is_replay: @is_replay, game_number: @game_number }
}

// Repeating an experiment shows nothing new, so it's free.
pub fn Casefile.add_pin(edit self, pin: Pin) {
  spec is_new = old @is_open() and not old @pins.has(pin)
  claim self == if is_new { Casefile { ..old self, pins: old @pins + [pin] } } else { old self }

  if @is_open() and not @pins.has(pin) { @pins.push(pin) }
}

pub fn Casefile.set_arrow(edit self, arrow: Link, is_drawn: Bool) {
  claim if not old @is_open() or old @arrows.has(arrow) == is_drawn { self == old self }
  claim if old @is_open() { @arrows.has(arrow) == is_drawn }
  claim every other: Link {
    other == arrow or @arrows.has(other) == old @arrows.has(other)
  }

  claim self == Casefile { ..old self, arrows: @arrows }

  if not @is_open() or @arrows.has(arrow) == is_drawn { return }
  if is_drawn { @arrows.push(arrow) } else { @arrows.retain(other => other != arrow) }
}

pub fn Casefile.write_guess(edit self, guess: Guess) {
  claim if old @is_open() { @theory.formula(guess.shop) == guess.formula }
  claim every other: Shop {
    other == guess.shop or @theory.formula(other) == old @theory.formula(other)
  }

  claim if old @is_open() { guess.matches_map(@arrows) }
  claim every link: Link {
    link.watcher == guess.shop or @arrows.has(link) == old @arrows.has(link)
  }

  // Guessing is free, and never closes a case.
  claim self == Casefile { ..old self, arrows: @arrows, theory: @theory }

  if not @is_open() { return }
  @theory.write(guess)
  @arrows.retain(arrow => arrow.watcher != guess.shop)
  for rival in guess.formula.rivals() { @arrows.push(Link { watcher: guess.shop, rival }) }
}

pub fn Casefile.rub_out_guess(edit self, shop: Shop) {
  claim if old @is_open() { @theory.formula(shop) is none }
  claim every other: Shop {
    other == shop or @theory.formula(other) == old @theory.formula(other)
  }

  claim self == Casefile { ..old self, theory: @theory }

  if @is_open() { @theory.rub_out(shop) }
}

pub fn Casefile.try_fix(edit self, market: Market, fix: Fix) {
  claim self
    == if not old @is_open() {
      old self
    } else if holds(market, fix) {
      Casefile { ..old self, outcome: :solved(fix) }
    } else {
      Casefile { ..old self, failed_fixes: old @failed_fixes + [fix] }
    }

  if not @is_open() { return }
  if holds(market, fix) { @outcome = :solved(fix) } else { @failed_fixes.push(fix) }
}

// `seen` is the file that the player chose to give up. Returns false if that's no longer this one.
pub fn Casefile.give_up(edit self, seen: Casefile) -> Bool {
  claim result == (old @is_open() and old self == seen)
  claim self == if result { Casefile { ..old self, outcome: :revealed } } else { old self }

  // An old question never costs a newer game.
  claim if old @game_number != seen.game_number { self == old self }

  if not @is_open() or self != seen { return false }
  @outcome = :revealed
  true
}

// `seen` is the file that the player chose to wipe. Returns false if another tab has replaced it
// since, unless that tab only started over too, which leaves just what the player asked for.
pub fn start_over(edit file: Casefile, seen: Casefile) -> Bool {
  claim result == (file == Casefile { ..Casefile(is_replay: true), game_number: file.game_number })
  claim if old file != seen { file == old file }
  claim if old file == seen {
    file == Casefile { ..Casefile(is_replay: true), game_number: file.game_number }
  }

  // Each fresh start has a higher number, so no earlier question is about it.
  claim if old file == seen { file.game_number > old file.game_number }

  // Nobody who has seen the answers gets another first try.
  claim if old file.is_replay or not old file.is_open() { file.is_replay or not file.is_open() }

  if file != seen { return file.is_replay and file.is_untouched() }
  file = Casefile { is_replay: true, game_number: seen.game_number + 1 }
  true
}
