path { fill: none; stroke: var(--shop); }
.rule, .rule-key { stroke-width: 2; opacity: 0.4; }
.steps { stroke-width: 3; stroke-linecap: round; }
.lead-in { stroke-width: 1.5; stroke-dasharray: 1 3; }
.origin { fill: var(--sheet); stroke: var(--ink); stroke-width: 1.5; }

/* Ayla's step is drawn first, and then Burak's. */
@media (prefers-reduced-motion: no-preference) {
  .newest { stroke-dasharray: 1 2; animation: draw 110ms linear backwards; }
  .shop-1 .newest { animation-delay: 110ms; }
}

@keyframes draw { from { stroke-dashoffset: 1; } }
