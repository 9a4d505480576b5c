.board {
  border: 1px solid var(--rule);
  border-radius: var(--radius);
  background:
    linear-gradient(var(--grid-line) 1px, transparent 0) 0 0 / 20px 20px,
    linear-gradient(90deg, var(--grid-line) 1px, transparent 0) 0 0 / 20px 20px,
    var(--paper);
  --grid-line: light-dark(#4f8ff714, #ffffff08);
}

header { display: flex; flex-wrap: wrap; justify-content: space-between; gap: 0 1rem; padding: .6rem 1rem 0 }
header p { margin: 0 }
.caption { font: italic 1rem/1.4 var(--font-heading) }

.tally, footer { color: var(--muted-foreground); font-size: .875rem }
footer { padding: 0 1rem .6rem; text-align: center }
footer strong { color: var(--hot) }
