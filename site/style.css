@import "stet/look";

@palette { color: #1f66a3; gray: warm }

:root {
  --font-heading: "Iowan Old Style", "Palatino Linotype", Palatino, Georgia, serif;
  --ink: #33261a;
  --faded-ink: #6b5a46;
  --paper: #fffaf0;
  --parchment: #f5ecd9;
  --rule: #e2d4b7;
  --frost: #1f66a3;
  --ice: #e3f0fa;
  --rust: #a8481f;
}

@media (width >= 100rem) and (height >= 55rem) {
  :root { font-size: 120% }
}

body { background: var(--paper) }

.exhibit {
  display: grid;
  grid-template:
    "stage masthead" auto
    "stage story" minmax(0, 1fr)
    "stops story" auto
    "timeline story" auto / minmax(0, 1fr) clamp(21rem, 26vw, 27rem);
  height: 100dvh;
  min-height: 40rem;
  color: var(--ink);
  background: var(--paper);
}

.masthead { grid-area: masthead; padding: 1.1rem 1.25rem 0.75rem }
.masthead h1 { margin: 0; font-size: 1.85rem; line-height: 1.1 }
.masthead p { margin-top: 0.35rem; color: var(--faded-ink) }

.stage { grid-area: stage; position: relative; container-type: size }
.stage canvas { position: absolute; width: 100%; height: 100% }

/* The oldest row's counts can reach the canvas's edges, and begin just under a tenth of the way down.
   So the button and the heading are sized by the stage, and end above that. */
.stage > button {
  --height: min(var(--control-height), 8.25cqh);
  position: absolute;
  top: min(0.9rem, 9cqh - var(--height));
  right: 1rem;
  height: var(--height);
  min-height: 0;
  padding-block: 0;
  border-color: transparent;
  background: rgb(255 250 240 / 0.7);
}

.stage hgroup { position: absolute; top: 1.6cqh; left: 1.2rem; display: flex; align-items: baseline; gap: 0.75rem; pointer-events: none }
.stage h2 { font-family: var(--font-heading); font-size: min(max(1.5rem, 3.4vw), 6.7cqh, 3.2rem); line-height: 1.1; font-variant-numeric: lining-nums }
.stage hgroup p { margin: 0; line-height: 1; color: var(--ink) }

.story {
  grid-area: story;
  display: flex;
  flex-direction: column;
  gap: 0.75rem;
  min-height: 0;
  padding: 0 1.25rem 0.75rem;
}

.winter-controls { display: grid; grid-template-columns: 1fr auto; gap: 0.5rem }
.winter-controls button { min-height: 2.6rem }
.winter-controls .primary { font-size: 1rem; font-weight: 600 }

.notes { flex: 1; min-height: 0; margin: 0 -0.25rem; padding: 0 0.25rem; overflow-y: auto; font-size: 0.95rem; outline: none }

.guide-tools { display: flex; flex-wrap: wrap; justify-content: space-between; padding-top: 0.25rem; border-top: 1px solid var(--rule) }
.guide-tools button { flex-direction: column; gap: 0.1rem; height: auto; padding: 0.2rem 0.35rem; line-height: 1.2 }

/* A toast sits above those buttons, and not over them. */
.toasts { --toasts-inset: auto 1rem 4rem auto }

.editor .field-error { grid-column: 1 / -1; margin: 0 }

.reading { width: min(49rem, 100vw - 1rem); max-width: none }
.reading:has(table) { width: min(58rem, 100vw - 1rem) }
.reading:has(.lesson-list) { width: min(36rem, 100vw - 1rem) }
.reading > header { display: flex; align-items: center; justify-content: space-between }
.reading h2 { margin: 0; font: 700 1.6rem var(--font-heading) }
tr:has(.harsh-year) { --row-background: var(--ice) }

.about h3 { margin: 0.9rem 0 0.2rem }
.about p { margin: 0 }
.about p + p { margin-top: 0.4rem }

/* In one column, what a visitor needs while watching goes first, just under the pyramid. */
@media (max-width: 60rem) {
  .exhibit { grid-template: none / 8.5rem minmax(0, 1fr); gap: 0.6rem; height: auto; padding: 0.75rem 1rem }
  .masthead, .stage, .winter-controls, .ledger, .notes, .guide-tools { grid-area: auto / span 2 }
  .masthead { padding: 0 }
  .stage { height: clamp(24rem, 105vw, 36rem); margin-inline: -1rem }
  .stage hgroup { top: 0.1rem; left: 1rem; display: block }
  .stage h2 { line-height: 1 }
  .stage hgroup p { font-size: 0.75rem }
  .story { display: contents }
  .stops, .notes { order: 1 }
  .guide-tools { order: 3 }

  /* A fixed height keeps the chart below from moving under the pointer. */
  .notes { height: 23rem }
}

/* With three notches to a row, their buttons need more room than a card does. */
@media (max-width: 27rem) {
  .notes { height: 28rem }
  .notes .trace { max-height: 23rem }
}
