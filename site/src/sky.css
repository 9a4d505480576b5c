.sky {
  display: grid;
  grid-template-columns: 24rem 1fr;
  gap: 0 1.5rem;
  padding-inline: var(--gutter);
  color: #f3f1ff;
  background: linear-gradient(var(--night), #232a66 55%, #4a4a94);
  overflow: hidden;
}

.ticker { z-index: 1; grid-area: 1 / 1; padding-top: 1rem }
.ticker p { margin: 0 }
.listing { color: #c3c6f0; font-size: .875rem }
.headline { color: var(--yellow); font-size: 2.6rem; font-weight: 700; line-height: 1.3; letter-spacing: -.03em }
.headline.grounded { color: #8df0b4 }
.comparison { font: italic 1.1rem var(--font-heading) }

.brief { z-index: 1; grid-area: 1 / 1; align-self: end; margin: 0 0 .35rem; color: #c9f2da; font-size: .875rem; line-height: 1.4; white-space: pre-line }

.chart { position: relative; height: 11rem; margin: .75rem 1rem 0 0; font-size: .75rem; color: #c3c6f0 }
.chart > * { position: absolute }
.chart span { position: absolute; white-space: nowrap }

.earth { inset-inline: -100vw; bottom: 0; border-top: 2px solid #6fdc9a; background: #143d33 }
.earth span { left: calc(100vw + .5rem); bottom: .15rem; color: #a9ecc4 }
.altitude { inset-inline: 0; border-top: 1px dashed #ffffff30 }
.altitude span { left: .5rem; bottom: .1rem }
.today { inset-block: 0; border-left: 1px solid #ffffff55 }
.today span { right: .4rem; bottom: .15rem }
.scored { inset-block: 0; right: 0; background: #ffffff12; border-radius: 6px 6px 0 0 }
.scored span { left: .5rem; bottom: .15rem }

.lines { inset: 0; width: 100%; height: 100%; overflow: visible }
polyline { fill: none; stroke: var(--shop); stroke-width: 1.75; stroke-linejoin: round; vector-effect: non-scaling-stroke }

.pencil {
  width: 6rem;
  translate: -60% -50%;
  transform-origin: 60% 50%;
  filter: drop-shadow(0 0 8px #ffc53355);
  transition: left 60ms linear, top 90ms linear, rotate 300ms;
}
.pencil svg { display: block; overflow: visible }
.flame { opacity: 0; transform-origin: 24px 10px; transition: opacity 300ms }
.burning .flame { opacity: 1 }

@media (prefers-reduced-motion: no-preference) {
  .burning .flame { animation: flicker 180ms infinite alternate }
}

@keyframes flicker { to { scale: .75 .9 } }

@media (max-width: 56rem) {
  .sky { grid-template-columns: 1fr }
  .brief { grid-area: auto; margin: 0 calc(-1 * var(--gutter)); padding: .3rem var(--gutter) .6rem; background: #143d33 }
  .ticker { padding-block: .25rem }
  .headline { font-size: 2.1rem }
  .chart { height: 9rem }
  .pencil { width: 4.25rem }
}
