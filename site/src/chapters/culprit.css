.rules { gap: 0.3rem; }
.remark { font-style: italic; }

.trail { font: 0.875rem/1.5 var(--font-sans); font-variant-numeric: tabular-nums; }
.trail ol { margin: 0 0 0.5rem; padding: 0; list-style: none; }
.trail li { margin: 0; padding: 0.25rem 0.7rem; border-left: 3px solid var(--shop); }
.trail p { font-weight: 700; }
