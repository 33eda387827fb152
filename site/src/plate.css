.chart-bar { position: relative; }
.chart-bar > button { position: absolute; top: 0.2rem; right: 0; }

.picker { cursor: col-resize; touch-action: pan-y; }

.comparing { margin-top: 0.3rem; color: var(--faded); font-size: 0.82rem; }

.player { display: grid; grid-template-columns: 5.4rem minmax(0, 1fr) 8.6rem; gap: 0.6rem; align-items: center; }
.player input { width: 100%; }
.today { font-size: 0.82rem; font-weight: 600; text-align: end; white-space: nowrap; }

/* Any narrower, and one row would leave the slider less than half the figure. So the day goes above it. */
.plate { container-type: inline-size; }
@container (width < 33rem) {
  .player { grid-template-columns: 5.4rem minmax(0, 1fr); row-gap: 0; }
  .player button { grid-row: 1 / 3; }
  .today { grid-area: 1 / 2; }
}

.shelf { margin: 0; padding: 0; list-style: none; font-variant-numeric: tabular-nums; }
.shelf li {
  display: grid;
  grid-template-columns: 3rem 6.4rem 1fr;
  gap: 0 0.8rem;
  margin: 0;
  padding: 0.25rem 0;
  border-top: 1px solid var(--hairline);
}
.asking { text-align: end; }
.why { color: var(--faded); }
.why.fresh { color: inherit; }

@media (max-width: 32rem) {
  .shelf li { grid-template-columns: 1fr 1fr; }
  .why { grid-column: 1 / 3; }
}
