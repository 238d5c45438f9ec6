section { scroll-margin-top: 4rem }
.correction { display: grid; gap: .5rem; padding-inline-start: .75rem; border-inline-start: 4px solid var(--uncovered); break-inside: avoid }
h3, dl, dt, dd { margin: 0 }
dl { display: grid; grid-template-columns: 7rem minmax(0, 1fr); align-items: baseline; gap: .25rem .75rem; max-width: none }
dt { color: var(--muted-foreground) }
dd { overflow-wrap: anywhere }
dd span { white-space: nowrap }
