.ledger { width: min(62rem, 100vw - 1.5rem); max-width: none; background: var(--sheet); }
header { display: flex; flex-direction: row; gap: 1rem; align-items: center; justify-content: space-between; }
h2 { font: 700 1.4rem var(--serif); }
