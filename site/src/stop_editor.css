form { gap: 0.5rem }
h2 { margin: 0; font: 700 1.6rem var(--font-heading) }
p, small { margin: 0 }
.remove { margin-inline-end: auto }
