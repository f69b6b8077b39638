/* It's set close, so that sixteen buttons fit below the longest note and a lesson's heading. */
.field-notes { display: grid; gap: 0.45rem; line-height: 1.35 }

h2 { margin: 0; font: 700 1.4rem / 1.9rem var(--font-heading) }
p { margin: 0 }
b { color: var(--frost) }

.hint { font-style: italic; color: var(--faded-ink) }
.notches { display: grid; grid-template-columns: repeat(auto-fill, minmax(5.75rem, 1fr)); gap: 0.2rem 0.3rem }

/* The winter has a word and a line of its own, so that it isn't read as the age or the count. */
.notches button {
  display: grid;
  grid-template-columns: 1fr auto;
  align-content: center;
  gap: 0;
  height: 2rem;
  padding: 0 0.35rem;
  line-height: 1.1;
  text-align: start;
  background: var(--ice);
}

.notches small { grid-column: span 2; font-size: 0.72rem; line-height: inherit; color: var(--faded-ink) }
.notches button:hover { background: #c9e2f5 }
