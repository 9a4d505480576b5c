.terms { margin: 0 0 .75rem; color: var(--muted-foreground); font-size: .875rem }

form { display: grid; gap: .6rem; max-width: none; margin-bottom: .9rem }
input { width: 4.25rem; text-align: end }
small { flex: 1 1 9rem; color: var(--muted-foreground) }
.rehearsal { margin: 0; padding: .6rem .8rem; border: 1px dashed var(--muted-foreground); border-radius: 8px }

h2 { margin: 0 0 .25rem; font-size: 1rem }
.failures { margin: 0 0 .9rem; padding: 0; list-style: none; font-size: .875rem }
.failures li { display: flex; justify-content: space-between; gap: 1rem; padding: .15rem 0 }
.peak { color: var(--hot); white-space: nowrap }
