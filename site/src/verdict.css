.verdict { display: flex; flex: 1; flex-direction: column; gap: .9rem; padding-top: .75rem }
.verdict p { margin: 0 }
header { display: flex; align-items: center; justify-content: space-between; gap: 1rem }
header h2 { margin: 0; font-size: 1.9rem; outline: none }
.stars { display: flex; font-size: 1.9rem }
.remedy { font-size: 1rem }
footer { display: flex; flex-wrap: wrap; gap: .5rem; margin-top: auto }
footer > * { flex: 1 }

.culprit { padding: .6rem .8rem; border-radius: 8px; background: var(--hot-wash) }
.culprit b { color: var(--hot); font-size: 1rem }

.receipt {
  display: flex;
  flex-wrap: wrap;
  align-items: center;
  justify-content: space-between;
  gap: .5rem;
  padding: .6rem .8rem;
  border: 1px dashed var(--muted-foreground);
  border-radius: 8px;
}

.verdict .notice { min-height: 1lh; margin: -.6rem 0; font-weight: 600; text-align: end }
.receipt .price { color: var(--good); font-size: 1rem; font-weight: 700 }

.formulas { display: grid; grid-template-columns: repeat(auto-fill, minmax(min(20rem, 100%), 1fr)); gap: .4rem; margin: 0 }
.formulas div { display: grid; grid-template-columns: 4.5rem 1fr; align-content: start; gap: .2rem .5rem; padding: .5rem .7rem; border: 1px solid var(--rule); border-radius: 8px }
.formulas .guilty { border-color: transparent; background: var(--hot-wash) }
dt { color: inherit; font-weight: 600 }
dd { grid-column: 2; margin: 0 }
.guess { color: var(--muted-foreground); font-size: .8125rem }
.guess-exact b { color: var(--good) }
.guess-near b { color: var(--cold) }
.guess-wrong b { color: var(--hot) }

@media (prefers-reduced-motion: no-preference) {
  .stars :global(.lit) { animation: land 500ms backwards }
  .stars :global(.lit:nth-child(2)) { animation-delay: 200ms }
  .stars :global(.lit:nth-child(3)) { animation-delay: 400ms }
}

@keyframes land { from { scale: 2.5; rotate: -60deg; opacity: 0 } }
