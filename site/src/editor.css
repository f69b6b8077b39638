.editor { width: min(58rem, 100vw - 1rem); max-width: none }

header { display: flex; flex-wrap: wrap; gap: 0.5rem; align-items: center; justify-content: space-between }
h2 { margin: 0; font: 700 1.6rem var(--font-heading) }
h3 { margin: 0 0 0.3rem; font-size: 0.95rem }
small { display: block; font-size: 0.75rem; line-height: 1.25; color: var(--faded-ink) }

input { width: 100%; min-width: 0; height: 1.8rem; min-height: 0; padding: 0; text-align: center }
input.wrong { border-color: var(--destructive); background: #fde6e0 }

.parts { display: grid; grid-template-columns: repeat(auto-fit, minmax(min(20rem, 100%), 1fr)); gap: 1.5rem 2.5rem }
.stack { --gap: 1.75rem }

.ages { display: grid; grid-template-columns: 1fr 3rem 2rem 3rem 1fr; gap: 2px 4px; align-items: center; text-align: center }
h3.cows { grid-column: span 2; text-align: end }
h3.bulls { grid-column: span 2; text-align: start }

.bar { height: 1.2rem; border-radius: 3px }
.bar.cows { justify-self: end; background: #b5562f }
.bar.bulls { background: #55703f }

.survival { display: grid; grid-template-columns: repeat(4, minmax(0, 1fr)); gap: 0.5rem; align-items: center }

/* A message takes a line of its own, and the rest of its row closes up above it. */
.ages, .survival { grid-auto-flow: dense }

.births { display: grid; gap: 0.45rem }
.births label { display: flex; align-items: center; justify-content: space-between; font-weight: 400 }
.births input { flex: none; width: 4rem }

.forecast { flex: 1 1 16rem; align-self: center }
.outlook { margin: 0; color: var(--faded-ink) }
.ceiling { margin: 0; font-weight: 600; color: var(--rust) }
