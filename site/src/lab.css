.pin-form { display: grid; gap: .6rem; max-width: none }
.pin-form input { flex: 1; width: 7rem }
.suggestions { display: flex; flex-wrap: wrap; gap: .5rem }
.suggestions > .primary { flex: 1 }
.segmented button { padding-inline: .55rem }

.briefing { margin-top: 1.25rem }
.briefing h2 { margin: 0 0 .75rem; font-size: 1.35rem }
.briefing ol { display: grid; gap: .6rem; margin: 0; padding-inline-start: 1.3rem; font-size: 1rem; line-height: 1.45 }

.findings {
  display: grid;
  grid-template-columns: repeat(auto-fit, minmax(12.5rem, 1fr));
  gap: .3rem;
  margin: 1rem 0 0;
  padding: 0;
  border: 0;
}

.findings legend { margin-bottom: .5rem; padding: 0; font-weight: 400 }
.findings label {
  display: flex;
  align-items: center;
  gap: .4rem;
  padding: .45rem .35rem .45rem .5rem;
  border: 1px solid var(--rule);
  border-radius: 7px;
  font-size: .8125rem;
  cursor: pointer;
}

.findings input { margin: 0 }
.findings label:hover, .findings label:has(:checked) { border-color: var(--graphite) }
.findings :global(.tag) { margin-inline-start: auto; font-size: .75rem }

.tip { display: flex; gap: .5rem; margin: .9rem 0 0; color: var(--muted-foreground); font-size: .875rem }
.tip :global(svg) { flex: none; margin-top: .15rem }
