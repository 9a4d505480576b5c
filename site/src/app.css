.masthead {
  display: flex;
  flex-wrap: wrap;
  align-items: center;
  gap: .25rem .5rem;
  padding: .6rem var(--gutter) .2rem;
  color: #f3f1ff;
  background: var(--night);
}

h1 { margin: 0 auto 0 0; font-size: 1.45rem; color: inherit }

.masthead button { border-color: #ffffff30; color: inherit; background: #ffffff12 }
.masthead button:hover { background: #ffffff26 }

@media (max-width: 40rem) {
  h1 { flex-basis: 100% }
}
