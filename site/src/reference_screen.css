.facts { display: grid; grid-template-columns: auto 1fr; align-items: baseline; gap: .6rem 1.5rem }
.facts dt { color: var(--muted-foreground) }
.facts dd { margin: 0 }
