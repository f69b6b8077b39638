.timeline {
  grid-area: timeline;
  display: grid;
  grid-template-columns: 8.5rem minmax(0, 1fr);
  gap: 0 0.75rem;
  padding: 0.5rem 1rem;
  background: var(--parchment);
}

.transport { display: grid; grid-template-columns: 1fr 1.7rem 1.7rem; gap: 0.2rem }
.transport button { gap: 0.2rem; padding: 0; font-size: 0.82rem }
.transport .play { border-color: var(--ink); color: var(--paper); background: var(--ink) }

input { width: 100%; margin: 0; align-self: center }

.caption { margin: 0; font-size: 0.8rem; font-weight: 600; color: var(--faded-ink) }
.chart-caption { display: grid; grid-template-rows: 7fr 3fr; align-items: center }
.chart-caption small { display: block; font-size: 0.75rem; font-weight: 400 }
.calves-born { line-height: 1.2 }
.born { color: var(--rust) }
.usual { color: var(--frost) }
.winters-caption { align-self: center; color: var(--frost) }

/* Year 0 has a column but no winter. */
.winters { display: grid; grid-template-columns: repeat(41, minmax(0, 1fr)) }
.winters button:first-child { grid-column: 2 }

.winters button {
  display: grid;
  place-content: center;
  justify-items: center;
  gap: 1px;
  width: auto;
  height: 1.8rem;
  margin: 0 1px;
  border: 1px solid var(--rule);
  border-radius: 5px;
  font-size: 0.68rem;
  line-height: 1;
  color: var(--faded-ink);
  background: var(--paper);
}

.winters button:hover { border-color: var(--frost); background: var(--ice) }
.winters button[aria-pressed="true"] { border-color: var(--frost); color: white; background: var(--frost) }

/* Where forty numbers would crowd one row, only every fifth is written. */
@media (60rem < width <= 76rem) {
  .winters button:not(:nth-child(5n), [aria-pressed="true"]) { font-size: 0 }

  /* A white number can't be read where it spills out of its switch. */
  .winters button[aria-pressed="true"] { margin: 0; font-size: 0.6rem }
}

@media (max-width: 60rem) {
  .timeline { display: contents }
  .timeline > :global(canvas), .caption, .winters { grid-column: span 2; order: 2 }
  .chart-caption { display: block }
  .calves-born { display: flex; gap: 0.3rem; align-items: baseline }
  .calves-born::after { content: "(along the bottom)"; font-size: 0.75rem; font-weight: 400 }
  .winters { grid-template-columns: repeat(10, minmax(0, 1fr)); gap: 3px 1px }
  .winters button:first-child { grid-column: auto }
  .winters button { height: 2.1rem; font-size: 0.8rem }
}
