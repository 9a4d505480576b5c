.guide { --dialog-width: 44rem }
h3 { margin: 1rem 0 0 }
p { margin: .25rem 0 0 }

.relay, dl { display: grid; gap: .4rem; margin: .5rem 0; padding: 0 }
.relay { grid-template-columns: repeat(auto-fit, minmax(8.5rem, 1fr)) }
.relay li { display: grid; padding: .4rem; border-radius: 7px; background: var(--hot-wash); text-align: center }
.relay li:first-child { color: #2b2305; background: var(--yellow) }
.relay .price { font-size: 1rem; font-weight: 700 }

dl { grid-template-columns: repeat(auto-fit, minmax(12rem, 1fr)) }
dl div { display: block; padding: .4rem .6rem; border: 1px solid var(--rule); border-radius: 7px }
dt { color: inherit; font-weight: 600 }
dd { margin: 0; color: var(--muted-foreground) }
