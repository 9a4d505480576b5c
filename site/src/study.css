form { display: grid; gap: .6rem; max-width: none; margin: .6rem 0 .9rem }
input { width: 9.5rem }
.percent { width: 4.25rem; text-align: end }
small { flex: 1 1 11rem; color: var(--muted-foreground) }

.totals { margin: 0 0 .5rem }
.totals b { white-space: nowrap }

.guesses { margin: 0; padding: 0; list-style: none; font-size: .875rem }
.guesses li {
  display: grid;
  grid-template-columns: 4.25rem 1fr auto;
  align-items: center;
  justify-items: start;
  gap: .4rem;
  padding-block: .1rem;
  border-top: 1px solid var(--rule);
}
