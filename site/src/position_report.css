.details { display: grid; grid-template-columns: 18rem minmax(0, 1fr); align-items: start; gap: 1.25rem; padding-top: .5rem }
.findings, .replies { display: grid; gap: .75rem; max-width: none; margin: 0; padding: 0; list-style: none }
li { margin: 0; min-width: 0; overflow-wrap: anywhere; break-inside: avoid }
small, .findings span { color: var(--muted-foreground) }

.findings li { display: grid; padding-inline-start: .75rem; border-inline-start: 4px solid var(--tone, var(--primary-text)) }
.dispute { --tone: var(--disputed) }
.uncovered { --tone: var(--uncovered) }
.complete { --tone: var(--covered) }

.hold { max-width: none }
.empty { max-width: none; padding: 1.25rem; border: 1px dashed var(--border); border-radius: var(--radius) }
.replies .card { display: grid; gap: .6rem; padding: 1rem }
.who { display: flex; flex-wrap: wrap; align-items: center; gap: .5rem .75rem }
.who > div { display: grid; flex: 1 1 auto }
.times { display: grid }

@media (width < 46rem) {
  .details { grid-template-columns: minmax(0, 1fr) }
}
