.arrow { color: var(--graphite) }
.shaft { fill: none; stroke: currentColor; stroke-width: 2; stroke-linecap: round }
.tail { fill: var(--paper); stroke: currentColor; stroke-width: 1.5 }
.head { fill: currentColor; stroke: currentColor; stroke-linejoin: round }

/* A thin line is hard to hit, so a wide, invisible one takes the click. */
.grip { fill: none; stroke: transparent; stroke-width: 16 }

.ink-pencil, .ink-looped { cursor: pointer }
.ink-pencil:hover .grip, .ink-looped:hover .grip { stroke: #f4899a44; stroke-linecap: round }

.ink-looped { color: var(--hot) }
.ink-looped .shaft { stroke-width: 3 }

.ink-loose { opacity: .6; pointer-events: none }
.ink-loose .shaft { stroke-dasharray: 2 6 }
