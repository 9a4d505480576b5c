.board {
  border: 1px solid var(--rule);
  border-radius: var(--radius);
  background:
    linear-gradient(var(--grid-line) 1px, transparent 0) 0 0 / 20px 20px,
    linear-gradient(90deg, var(--grid-line) 1px, transparent 0) 0 0 / 20px 20px,
    var(--paper);
  --grid-line: light-dark(#4f8ff714, #ffffff08);
}

header { display: flex; flex-wrap: wrap; justify-content: space-between; gap: 0 1rem; padding: .6rem 1rem 0 }
header p { margin: 0 }
.caption { font: italic 1rem/1.4 var(--font-heading) }

.map { position: relative; container-type: inline-size; user-select: none }

.shop {
  position: absolute;
  display: flex;
  flex-direction: column;
  align-items: center;
  gap: .2em;
  width: var(--size);
  height: auto;
  padding: .35em 0 .25em;
  border-radius: .9em;
  font-size: calc(var(--size) * .112);
  translate: -50% -50%;
  cursor: pointer;
}

.shop:hover { background: color-mix(in srgb, var(--shop) 12%, transparent) }
.shop[aria-pressed="true"] {
  background: color-mix(in srgb, var(--shop) 18%, transparent);
  box-shadow: 0 0 0 2px var(--shop);
}

@media (prefers-reduced-motion: no-preference) {
  .shop :global(.tag:not(.tag-unmoved)) { animation: reprice 450ms }
}

@keyframes reprice {
  from { scale: .4; opacity: 0 }
  60% { scale: 1.18; opacity: 1 }
}
