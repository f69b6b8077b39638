.lesson { display: grid; gap: 0.3rem; margin-top: 0.4rem }
.row { --gap: 0.4rem }

h2 { display: flex; gap: 0.4rem; align-items: center; min-width: 0; margin: 0; font: 700 1.1rem / 1.25 var(--font-heading); color: var(--rust) }
h2 span { min-width: 0; white-space: pre-wrap; overflow-wrap: anywhere }
