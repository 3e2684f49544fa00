dl { display: flex; margin: 0 }
dt { color: #d6bf9c; font-size: 0.78rem; white-space: nowrap }
dd { margin: 0; font-weight: 600; font-variant-numeric: tabular-nums; white-space: nowrap }

.in-pulp { --tint: #d9c08b }
.bottled { --tint: var(--cider) }
.spilled { --tint: #ff7a66 }

.ledger { grid-area: ledger; max-width: 26rem }
.ledger dl { gap: 0.5rem }
.ledger dl > div { flex: 1 }
.ledger dl > div:last-child { text-align: end }
.ledger dd { color: var(--tint, inherit) }

.shares {
  display: flex;
  height: 6px;
  margin-top: 0.25rem;
  overflow: hidden;
  border-radius: 3px;
}

.shares span { background: var(--tint) }

.progress { grid-area: progress; justify-content: center; gap: 1.75rem }
.progress > div { display: flex; align-items: baseline; gap: 0.5rem }
.progress dd { min-width: 2.6em; font-size: 1.35rem }

.coach {
  grid-area: coach;
  margin: 0;
  font: italic 1.15rem / 1.25 var(--font-heading);
}

.urgent, .urgent dd { color: #ff8a75; font-weight: bold }

@media (max-width: 56rem) and (min-height: 32rem), (max-width: 38rem) {
  .ledger { max-width: none }
  .coach { font-size: clamp(0.85rem, 4vw, 1.15rem); text-align: center }
}

@media (max-height: 32rem) {
  .progress { gap: 0.75rem }
  .coach { font-size: 0.95rem }
}

@media (max-width: 38rem) and (max-height: 28rem) {
  .progress { justify-content: start; gap: 1rem }
  .progress > div { flex-direction: column; gap: 0; line-height: 1.1 }
  .progress dd { font-size: 1.05rem }
  dt { font-size: 0.72rem }
  .ledger { line-height: 1.2 }
  .coach { font-size: clamp(0.8rem, 3.4vw, 0.95rem) }
}
