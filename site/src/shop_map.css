.arrows { position: absolute; inset: 0; width: 100%; height: 100% }
.map { position: relative; container-type: inline-size; user-select: none }

.shop {
  position: absolute;
  display: flex;
  flex-direction: column;
  align-items: center;
  gap: .2em;
  width: var(--size);
  height: auto;
  padding: .35em 0 .25em;
  border-radius: .9em;
  font-size: calc(var(--size) * .112);
  translate: -50% -50%;
  cursor: pointer;
  touch-action: none;
}

.shop:disabled { opacity: 1; cursor: default; touch-action: auto }
.shop.hovered { background: color-mix(in srgb, var(--shop) 12%, transparent) }
.shop[aria-pressed="true"] {
  background: color-mix(in srgb, var(--shop) 18%, transparent);
  box-shadow: 0 0 0 2px var(--shop);
}

@media (prefers-reduced-motion: no-preference) {
  .shop :global(.tag:not(.tag-unmoved)) { animation: reprice 450ms }
}

@keyframes reprice {
  from { scale: .4; opacity: 0 }
  60% { scale: 1.18; opacity: 1 }
}
