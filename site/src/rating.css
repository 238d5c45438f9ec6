.rating { display: inline-flex; align-items: center; gap: .5rem; font-weight: 600; white-space: nowrap }
.dots { display: inline-flex; gap: 3px; print-color-adjust: exact }
i { width: .6rem; height: .6rem; border: 1px solid var(--primary-text); border-radius: 50% }
i.filled { background: var(--primary-text) }
