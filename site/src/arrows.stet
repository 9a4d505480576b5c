// The arrows on the map.
import ./investigation { investigation }
import ./ring { Curve, Ring }

pub type Ink = pencil | looped | loose

pub view DrawnArrows(game: investigation, layout: Ring) {
  for link in game.file.arrows key link.in_words() {
    <Arrow
      curve={layout.arrow(link)}
      ink={if game.drawn_loops.any(found => found.has(link)) { :looped } else { :pencil }}
      label={link.in_words()}
      on.click={game.toggle_arrow(link)}
    />
  }
}

pub view Arrow(curve: Curve, ink: Ink, label: Str, ...g) {
  <g class="arrow ink-{ink.name}" role="img" aria-label={label} ...>
    <path class="grip" d={curve.path()}/>
    <path class="shaft" d={curve.path()}/>
    <circle class="tail" cx={curve.start.x} cy={curve.start.y} r="3"/>
    <path
      class="head"
      d="M2 0L-11 -5.5L-8 0L-11 5.5z"
      transform="translate({curve.end.text()}) rotate({curve.degrees().to_fixed(0)})"
    />
  </g>
}
