// The arrows on the map.
import ./aim { Target }
import ./geometry/arrowhead
import ./geometry/curve { Curve }
import ./geometry/ring { Ring }
import ./geometry/routing { route }
import ./investigation { investigation }
import ./rules/loops { Loop }
import ./rules/score
import ./rules/shop { Link }

pub type Ink = pencil | looped | loose | missed | missed_loop | wrong

// `hovered` has the arrow that a click would rub out.
pub view DrawnArrows(game: investigation, curves: Map<Link, Curve>, hovered: Target?) {
  for link in game.file.arrows key link.in_words() {
    ink = if is_on_any(game.drawn_loops, link) { Ink.looped } else { Ink.pencil }
    <g
      class.erasable={game.takes_moves}
      class.hovered={hovered == Target.arrow(link)}
      role="presentation"
    >
      <Arrow curve={curves[link]} ink={ink} label={link.in_words()}/>
    </g>
  }
}

// The true arrows, and the player's mistakes.
pub view JudgedArrows(game: investigation, layout: Ring) {
  live judged = score.judge_map(game.puzzle.market, game.file.arrows)
  live curves = route(layout, @judged.wrong + @judged.missed + @judged.right)

  for link in @judged.wrong key link.in_words() {
    <Arrow curve={@curves[link]} ink={:wrong} label="Wrong: {link.in_words()}"/>
  }
  for link in @judged.missed key link.in_words() {
    ink = if is_on_any(game.guilty_loops, link) { Ink.missed_loop } else { Ink.missed }
    <Arrow curve={@curves[link]} ink={ink} label="Missed: {link.in_words()}"/>
  }
  for link in @judged.right key link.in_words() {
    ink = if is_on_any(game.guilty_loops, link) { Ink.looped } else { Ink.pencil }
    <Arrow curve={@curves[link]} ink={ink} label={link.in_words()}/>
  }
}

fn is_on_any(loops: [Loop], link: Link) -> Bool { loops.any(found => found.has(link)) }

const legend: List<(Ink, Text)> = [
  (:pencil, "Found"),
  (:missed, "Missed"),
  (:wrong, "Wrong"),
  (:looped, "Runaway loop"),
]

pub view Legend() {
  <ul class="legend">
    for (ink, meaning) in legend key meaning {
      <li>
        <svg class="swatch ink-{ink.name}" viewBox="0 0 28 8" aria-hidden="true">
          <path class="shaft" d="M2 4h24"/>
        </svg>
        {meaning}
      </li>
    }
  </ul>
}

pub view Arrow(curve: Curve, ink: Ink, label: Str) {
  <g class="arrow ink-{ink.name}" role="img" aria-label={label}>
    <path class="grip" d={curve.path()}/>
    <path class="shaft" d={curve.path()}/>
    <circle class="tail" cx={curve.start.x} cy={curve.start.y} r="3"/>
    <path
      class="head"
      d={arrowhead.path()}
      transform="translate({curve.end.text()}) rotate({curve.degrees().to_fixed(0)})"
    />
  </g>
}
