.ledger {
  display: flex;
  justify-content: space-between;
  margin: 0;
  padding: 0.55rem 0;
  border-block: 1px solid var(--rule);
}

.ledger div { display: flex; flex-direction: column-reverse; align-items: end }
.ledger div:last-child dd { color: var(--rust) }

dt { font-size: 0.78rem; font-weight: 400; color: var(--faded-ink) }
dd { margin: 0; font: 700 1.5rem / 1.1 var(--font-heading); font-variant-numeric: lining-nums tabular-nums; white-space: nowrap }
