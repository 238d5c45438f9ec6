.track { position: relative; height: var(--track-height, 1.25rem) }

.bar {
  position: absolute;
  inset-block: 0;
  inset-inline-start: calc(100% * var(--start) / var(--months));
  width: calc(100% * var(--size) / var(--months));
  min-width: 2px;
}

.bar:focus-visible { z-index: 1 }
.bar, .legend i { border-radius: 3px; print-color-adjust: exact }

/* Each standing has its own pattern as well as its own color, for those who can't tell colors apart. */
.covered { background: var(--covered) }
.disputed { background: radial-gradient(circle, #fff9 1.2px, transparent 1.6px) center / 6px 6px, var(--disputed) }
.gap {
  border: 1px solid var(--uncovered);
  background:
    repeating-linear-gradient(135deg, var(--uncovered) 0 1.5px, transparent 1.5px 6px),
    color-mix(in srgb, var(--uncovered) 16%, var(--card));
}
.between_positions { background: linear-gradient(var(--muted-foreground) 0 0) center / 100% 1px no-repeat }

.legend { display: flex; flex-wrap: wrap; gap: .4rem 1.25rem; margin: 0; padding: 0; max-width: none; font-size: .8rem; color: var(--muted-foreground) }
.legend li { display: flex; align-items: center; gap: .4rem; margin: 0 }
.legend i { width: 1.5rem; height: .8rem }
.legend .boss { background: var(--boss) }
.legend .colleague { background: var(--colleague) }
.legend .stated { border: 1px dashed var(--primary-text) }
