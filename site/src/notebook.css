.notebook > p { margin: -.4rem 0 .5rem; color: var(--muted-foreground); font-size: .875rem }
.notebook :global(:is(td, th)) { padding-inline: .2rem; font-size: .8125rem; white-space: nowrap }
.notebook :global(.tag) { padding-inline: .25em; font-size: .75rem }
.notebook :global(.tag-pinned .sign) { display: none }
.notebook :global(tr) { --row-background: var(--paper) }
button { font-size: inherit; white-space: nowrap }
button[aria-current="true"] { color: inherit; font-weight: 700; text-decoration: none }
