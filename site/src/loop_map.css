.shaft { fill: none; stroke: var(--shop); stroke-width: 1.2; }
.head { fill: var(--shop); }
.arrow:not(.driving) path { opacity: 0.5; }
.arrow.driving .shaft { stroke-width: 4; stroke-dasharray: 11 4; }

.node circle { fill: var(--sheet); stroke: var(--shop); stroke-width: 1.5; }
.node text { text-anchor: middle; }
.who { font: 700 17px var(--serif); }
.markup { font-size: 13px; }
.node.driving circle { fill: var(--shop); }
.node.driving text { fill: var(--sheet); }

.loops { display: grid; align-content: center; min-height: 4rem; text-align: center; }

/* A rewrite often leaves one loop on the day and another behind the result. */
.loops.rewritten { min-height: 5.3rem; }

@media (prefers-reduced-motion: no-preference) {
  .arrow.driving .shaft { animation: march 900ms linear 6; }
}

@keyframes march { to { stroke-dashoffset: -15; } }
