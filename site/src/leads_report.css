.leads { --gap: .5rem; overflow-wrap: anywhere }
h3 { margin: 0 }
