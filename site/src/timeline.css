.price-line { fill: none; stroke: var(--shop); stroke-width: 2; stroke-linejoin: round; }
.ahead { opacity: 0.18; }
.cursor { stroke: var(--faded); }
.level { stroke: var(--shop, var(--ink)); stroke-dasharray: 3 4; }
