.goals { font-size: .875rem }
.replay { margin: 0 0 .3rem; color: var(--muted-foreground) }
.replay b { color: var(--graphite) }
ul { display: grid; gap: .2rem; margin: 0; padding: 0; list-style: none }
li { display: flex; align-items: center; gap: .45rem }
.progress { margin-inline-start: auto; color: var(--muted-foreground); text-align: end }

.star { display: inline-flex; color: var(--muted-foreground) }
.star :global(svg) { width: 1.1em; height: 1.1em }
.lit { color: #c98a00 }
.lit :global(svg) { fill: var(--yellow) }
