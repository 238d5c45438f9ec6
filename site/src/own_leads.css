.card { --gap: .75rem; padding: 1rem; overflow-wrap: anywhere }
h3 { margin: 0 }
.hold { display: grid; gap: .25rem; padding-top: .75rem; border-top: 1px solid var(--border) }
.names { max-width: none }
