.arrow, .swatch { color: var(--graphite) }
.shaft { fill: none; stroke: currentColor; stroke-width: 2; stroke-linecap: round }
.tail { fill: var(--paper); stroke: currentColor; stroke-width: 1.5 }
.head { fill: currentColor; stroke: currentColor; stroke-linejoin: round }

/* This wide, invisible line is as far as an arrow reaches in aim.stet. */
.grip { fill: none; stroke: transparent; stroke-width: 16; stroke-linecap: round }

.erasable { cursor: pointer }
.erasable.hovered .grip { stroke: #f4899a44 }

.ink-looped, .ink-missed_loop { color: var(--hot) }
.ink-looped .shaft, .ink-missed_loop .shaft { stroke-width: 3 }
.ink-missed .shaft, .ink-missed_loop .shaft { stroke-dasharray: 6 7 }
.ink-wrong { color: var(--cold); opacity: .7 }
.ink-wrong .shaft { stroke-dasharray: .1 5 }

.ink-loose { opacity: .6; pointer-events: none }
.ink-loose .shaft { stroke-dasharray: 2 6 }

.legend { display: flex; flex-wrap: wrap; justify-content: center; gap: 0 1rem; margin: 0; padding: 0; list-style: none }
.legend li { display: flex; align-items: center; gap: .35rem }
.swatch { width: 28px }
