.timeline {
  grid-area: timeline;
  display: grid;
  grid-template-columns: 6.25rem minmax(0, 1fr);
  gap: 0 0.75rem;
  padding: 0.5rem 1rem 0.75rem;
  background: var(--parchment);
}

.transport { display: grid; grid-template-columns: 1fr 1fr; gap: 0.3rem; align-content: center }
.transport .play { grid-column: span 2; border-color: var(--ink); color: var(--paper); background: var(--ink) }

input { width: 100%; margin: 0; accent-color: var(--ink) }
