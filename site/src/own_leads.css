.card { --gap: .75rem; padding: 1rem; overflow-wrap: anywhere }
h3 { margin: 0 }
