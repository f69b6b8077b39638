form { display: grid; grid-template-columns: minmax(0, 1fr) auto; gap: 0.3rem 0.5rem; align-items: end; max-width: none }
form > button { align-self: end }
form > :is(small, p) { grid-column: span 2; margin: 0 }

h3 { margin: 0.9rem 0 0.3rem; font-size: 1rem }
small { font-weight: 400; color: var(--faded-ink) }

ul { outline: none }
li { flex-wrap: wrap; gap: 0.3rem 1rem }
.summary { flex: 1 1 12rem; min-width: 0 }
.summary b { white-space: pre-wrap; overflow-wrap: anywhere }
.row { flex: none; --gap: 0.3rem }
.address { flex-basis: 100% }
