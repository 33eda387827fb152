.pair { display: grid; grid-template-columns: 1fr auto 1fr; gap: 0.4rem 0.7rem; align-items: center; }
.pair p { grid-column: 1 / 4; font-size: 1rem; }

.pair .snapshot {
  display: grid;
  grid-template-columns: 1fr;
  gap: 0;
  padding: 0.6rem 0.8rem;
  border: 1px solid var(--hairline);
  border-radius: 0.5rem;
  background: var(--sheet);
  font: 0.85rem/1.5 var(--font-sans);
  font-variant-numeric: tabular-nums;
}
.pair .snapshot:hover, .pair .snapshot[aria-pressed="true"] { border-color: var(--ink); }
.snapshot span { display: flex; justify-content: space-between; }
