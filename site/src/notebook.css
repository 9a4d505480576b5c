.notebook > p { margin: -.4rem 0 .5rem; color: var(--muted-foreground); font-size: .875rem }
.notebook :global(:is(td, th)) { padding-inline: .2rem; font-size: .8125rem; white-space: nowrap }
.notebook :global(.tag) { padding-inline: .25em; font-size: .75rem }
.notebook :global(.tag-pinned .sign) { display: none }
.notebook :global(tr) { --row-background: var(--paper) }
button { font-size: inherit; white-space: nowrap }
button[aria-current="true"] { color: inherit; font-weight: 700; text-decoration: none }

.opening { display: flex; flex-wrap: wrap; gap: .2rem 1.1rem; margin: 0 0 1.2rem; padding: 0; list-style: none; font-size: .8125rem }

.notebook :global(td) { vertical-align: baseline }
.cell { position: relative; display: grid; justify-items: end; gap: .1rem }
.mark { display: inline-flex; align-items: center; gap: .15em; padding-inline: .25em; color: var(--good); font-size: .75rem }

/* A mark is small for a finger, so its whole cell takes the tap. */
.mark::after { content: ""; position: absolute; inset: 0; cursor: pointer }
.mark:hover { text-decoration: underline }
.mark :global(svg) { width: 1em; height: 1em; stroke-width: 3.5 }
.mark .price { letter-spacing: -.03em }
.miss { border-radius: .35em; color: var(--paper); background: var(--graphite) }
