.trace { display: flex; flex-direction: column; max-height: 100% }

/* Only this scrolls, since a pointer can't both rest on a notch and scroll its card. */
.account { display: grid; gap: 0.6rem; min-height: 0; margin-top: 0.4rem; overflow-y: auto }

/* It has its line even when empty, or showing it could push a winter out of sight. */
.out-of-sight { flex: none; height: 1.5rem; font-weight: 600; line-height: 1.5rem; color: var(--frost) }

header { display: flex; align-items: center; justify-content: space-between }
h2 { margin: 0; font: 700 1.4rem / 1.9rem var(--font-heading); color: var(--frost) }
h3 { display: flex; align-items: center; gap: 0.35rem; margin: 0; font-size: 0.95rem; color: var(--frost) }
p { margin: 0 }
ul, ol { margin: 0; padding: 0; list-style: none }
ul { display: grid; gap: 0.4rem }

b.alive { color: var(--rust) }
b.mild { color: var(--frost) }

.life { display: flex; align-items: end; gap: 2px }
.life::before { content: "year"; margin-right: 0.3rem }
.life::before, .life small { font-size: 0.7rem; line-height: 1.5; color: var(--faded-ink) }
.life li { display: grid; flex: 0 1 2.2rem; margin: 0; text-align: center }

.bars { position: relative; height: 4.2rem }
.bars span { position: absolute; inset: auto 0 0; border-radius: 3px 3px 0 0 }
.bars .mild { background: #a9d0ee }
.bars .alive { background: var(--rust) }

.blame { margin: 0; padding: 0.55rem 0.75rem; border-radius: 8px; background: var(--ice) }
.caveat, .hint { font-size: 0.875rem; line-height: 1.35; color: var(--faded-ink) }
.hint { font-style: italic }

@media (max-width: 60rem) {
  .bars { height: 3rem }
}
