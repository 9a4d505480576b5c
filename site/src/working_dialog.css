.working { --dialog-width: 38rem }
.fault { font-weight: 600 }

.working :global(:is(td, th)) { height: auto; padding-block: .4rem }
.working :global(td) { vertical-align: baseline; white-space: normal }
.working :global(tr):has(.differs) { --row-background: var(--hot-wash) }
.price { white-space: nowrap }
.step { display: flex; flex-wrap: wrap; align-items: baseline; gap: 0 .5rem }
small { flex-basis: 100%; color: var(--muted-foreground) }
.differs { padding-inline: .35em; border-radius: .35em; color: var(--paper); background: var(--graphite); font-size: .75rem; white-space: nowrap }
.differs :global(svg) { width: 1em; height: 1em; margin-inline-end: .15em; stroke-width: 3.5 }

/* A phone has room for just the two longest prices, so they go under their step. */
@media (width < 36rem) {
  .working { padding-inline: .75rem }
  .working :global(tr) { display: grid; grid-template-columns: 1fr 1fr }
  .working :global(tr > *) { padding: 0 .25rem .4rem; box-shadow: none }
  .working :global(tr > :first-child) { grid-column: 1 / -1; padding-block: .4rem 0; border-bottom: 0 }
  .working :global(thead tr > :first-child) { position: absolute; clip-path: inset(50%) }
  .price { font-size: .8125rem }
}
