/* There's room for a full caption, so that nothing moves as one comes and goes. */
.stops { grid-area: stops; display: flex; gap: 1rem; align-items: center; min-height: 5.5rem; padding: 0.35rem 1rem; border-bottom: 1px solid var(--rule); background: var(--paper) }

.words { flex: 1; min-width: 0 }
h3 { margin: 0; font-size: 0.8rem; line-height: 1.3; color: var(--rust) }
p { margin: 0; font-size: 0.95rem; line-height: 1.25; overflow-wrap: anywhere }
.hint { font-style: italic; color: var(--faded-ink) }

.buttons { display: grid; grid-template-columns: auto auto; gap: 0.3rem }
.buttons button { gap: 0.2rem }
.edit { grid-column: span 2 }
.next:enabled { border-color: var(--rust); color: var(--paper); background: var(--rust) }

@media (max-width: 60rem) {
  .stops { grid-area: auto / span 2; flex-direction: column-reverse; gap: 0.4rem; align-items: stretch; min-height: 10rem; padding: 0 0 0.35rem }
  .buttons { display: flex; flex-wrap: wrap }
  .buttons button { flex: auto; min-height: 2.1rem }
}
