.working { width: min(30rem, 100vw - 1rem); max-width: none }
header { display: flex; align-items: center; justify-content: space-between }
h2 { margin: 0; font-size: 1.5rem }

section { display: grid; grid-template-columns: 4.25rem 1fr; align-items: baseline; padding-top: .6rem; border-top: 1px solid var(--rule) }
h3 { margin: 0; font-size: .875rem }
ul { display: grid; gap: .4rem; margin: 0; padding: 0; list-style: none }
li { display: flex; flex-wrap: wrap; justify-content: space-between; gap: 0 .5rem }
small { flex-basis: 100%; color: var(--muted-foreground) }
