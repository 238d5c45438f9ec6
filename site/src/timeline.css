.timeline { display: block; margin: 1.5rem 0 0; break-inside: avoid }
figcaption { margin: 0; padding-top: 1rem; border-top: 1px solid var(--border) }

.lane { display: grid; grid-template-columns: clamp(16rem, 30%, 21rem) minmax(0, 1fr); column-gap: 1rem }
.name { display: flex; align-items: baseline; align-self: center; justify-content: space-between; gap: .75rem }
.name > :first-child { min-width: 0; overflow-wrap: anywhere }
small { color: var(--muted-foreground); font-variant-numeric: tabular-nums; white-space: nowrap }
.title { display: block; line-height: 1.1; padding-bottom: .35rem; white-space: normal }

/* The background draws a line at the start of each year. */
.plot {
  display: grid;
  align-content: center;
  padding-block: .6rem;
  background: linear-gradient(90deg, var(--border) 1px, transparent 0) 0 0 / calc(100% / var(--years));
}

.years { grid-column: -2; display: flex; overflow: hidden; font-size: .75rem; color: var(--muted-foreground) }
.years span {
  flex: none;
  width: calc(100% * var(--step) / var(--years));
  padding-inline-start: .25rem;
  border-inline-start: 1px solid var(--border);
}

.whole { --track-height: 2rem }
.position { border-top: 1px solid var(--border) }
.position .name { padding-top: .35rem }
.referee { min-height: 1.65rem }
.referee .name { padding: 0 0 .4rem; padding-inline-start: .9rem }
.referee .plot { padding-block: 0 .4rem }

.stated { border: 1px dashed var(--primary-text) }
.counted {
  container-type: inline-size;
  display: flex;
  align-items: center;
  justify-content: center;
  gap: .3rem;
  overflow: hidden;
  font-size: .75rem;
}
.boss { background: var(--boss); color: var(--primary-foreground) }
.colleague { background: var(--colleague) }
.score { font-weight: 700 }

@container (width < 6rem) { .word { display: none } }

@media (width < 46rem) {
  .lane { grid-template-columns: minmax(0, 1fr) }
  .name { padding-top: .6rem }
  .plot { padding-top: .25rem }
  .referee .name { padding: 0 0 .15rem }
  .years { overflow: visible }
  .years span:nth-child(even) { visibility: hidden }
}
