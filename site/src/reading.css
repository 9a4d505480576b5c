.tag {
  display: inline-flex;
  align-items: center;
  gap: .25em;
  padding: .1em .4em;
  border-radius: .35em;
  font-weight: 600;
  letter-spacing: -.03em;
  white-space: nowrap;
}

.long { letter-spacing: -.115em }

.sign { display: flex; font-size: .7em }
.sign :global(svg) { width: 1.3em; height: 1.3em; fill: currentColor }

.tag-unmoved { color: var(--muted-foreground); font-weight: 400 }
.tag-up { color: var(--hot); background: var(--hot-wash) }
.tag-down { color: var(--cold); background: var(--cold-wash) }
.tag-pinned { color: #2b2305; background: var(--yellow) }
