.field-notes { display: grid; gap: 0.6rem }

h2 { margin: 0; font: 700 1.4rem / 1.9rem var(--font-heading) }
p { margin: 0 }
b { color: var(--frost) }

.hint { font-style: italic; color: var(--faded-ink) }
.notches { display: grid; grid-template-columns: repeat(auto-fill, minmax(5.6rem, 1fr)); gap: 0.3rem }
.notches button { justify-content: space-between; padding-inline: 0.5rem; background: var(--ice) }
.notches button:hover { background: #c9e2f5 }
