.timeline {
  grid-area: timeline;
  display: grid;
  grid-template-columns: 6.25rem minmax(0, 1fr);
  gap: 0 0.75rem;
  padding: 0.5rem 1rem 0.75rem;
  background: var(--parchment);
}

.transport { display: grid; grid-template-columns: 1fr 1fr; gap: 0.3rem; align-content: center }
.transport .play { grid-column: span 2; border-color: var(--ink); color: var(--paper); background: var(--ink) }

input { width: 100%; margin: 0; accent-color: var(--ink) }

.caption { margin: 0; font-size: 0.8rem; font-weight: 600; color: var(--faded-ink) }
.winters-caption { align-self: center; color: var(--frost) }

/* Year 0 has a column but no winter. */
.winters { display: grid; grid-template-columns: repeat(41, minmax(0, 1fr)) }
.winters button:first-child { grid-column: 2 }

.winters button {
  display: grid;
  place-content: center;
  width: auto;
  height: 1.8rem;
  margin: 0 1px;
  border: 1px solid var(--rule);
  border-radius: 5px;
  font-size: 0.68rem;
  color: var(--faded-ink);
  background: var(--paper);
}

.winters button:hover { border-color: var(--frost); background: var(--ice) }
.winters button[aria-pressed="true"] { border-color: var(--frost); color: white; background: var(--frost) }
