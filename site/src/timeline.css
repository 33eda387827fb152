.price-line { fill: none; stroke: var(--shop); stroke-width: 2; stroke-linejoin: round; }
.ahead { opacity: 0.18; }
.unrewritten { stroke-width: 6; opacity: 0.16; }
.flag line { stroke: var(--shop); opacity: 0.6; }
.flag path { fill: var(--shop); }
.lap { fill: var(--lap); opacity: 0.07; }
.lap:nth-of-type(odd) { opacity: 0.2; }
.cursor { stroke: var(--faded); }
.level { stroke: var(--shop, var(--ink)); stroke-dasharray: 3 4; }
