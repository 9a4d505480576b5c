.shelf { --dialog-width: 46rem }
h3, p { margin: 0 }
section { margin-top: .75rem }
p { color: var(--muted-foreground) }

.cases { display: grid; grid-template-columns: repeat(10, 1fr); gap: .3rem; margin-top: .4rem }

a {
  display: grid;
  align-content: start;
  justify-items: center;
  padding: .3rem 0 .2rem;
  border: 1px solid var(--rule);
  border-radius: 7px;
  color: inherit;
  background: var(--paper);
  text-decoration: none;
}

a:hover { border-color: var(--graphite) }
a[aria-current] { border-color: var(--yellow); box-shadow: 0 0 0 2px var(--yellow) }
small { display: flex; align-items: center; height: 1rem; font-size: .7rem }

@media (max-width: 44rem) {
  .cases { grid-template-columns: repeat(5, 1fr) }
}
