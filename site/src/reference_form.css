form { max-width: none; gap: 1.5rem }
legend { font-size: 1rem; font-weight: 600 }

.choices { display: flex; flex-wrap: wrap; gap: .5rem }
.choices label { padding: .6rem .8rem; border: 1px solid var(--border); border-radius: var(--radius); cursor: pointer }
.choices label:has(:checked) { border-color: var(--primary); background: color-mix(in srgb, var(--primary) 10%, transparent) }

@media (width < 40rem) { .choices { flex-direction: column } }
