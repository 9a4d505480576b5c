.desk {
  display: grid;
  grid-template-columns: minmax(0, 1fr) 28.5rem;
  align-items: start;
  gap: .75rem;
  padding: .75rem var(--gutter) 3rem;
}

.panel {
  display: flex;
  flex-direction: column;
  align-self: stretch;
  padding: .4rem 1.1rem 1rem;
  border: 1px solid var(--rule);
  border-radius: var(--radius);
  background: var(--paper);
}

.tool { padding: .9rem 0; margin: 0 }

.panel > footer { margin-top: auto; padding-top: .7rem; border-top: 1px solid var(--rule) }

@media (max-width: 62rem) {
  .desk { grid-template-columns: minmax(0, 1fr); padding-inline: .5rem }
}
