@import "stet/look";

@palette { color: #b5382a; gray: warm; buttons: ink }

:root {
  --serif: "Iowan Old Style", "Palatino Linotype", Palatino, Charter, Georgia, "Liberation Serif", serif;
  --font-heading: var(--serif);
  --paper: light-dark(#f6efe1, #1b1815);
  --sheet: light-dark(#fffcf5, #26221d);
  --ink: light-dark(#29221a, #efe6d6);
  --faded: light-dark(#6d6150, #b0a38e);
  --hairline: light-dark(#e3d8c2, #413a31);
  --lap: light-dark(#f3c948, #8a8172);
}

/* Each shop has one color, wherever it appears. */
.shop-0 { --shop: light-dark(#0b7180, #56c4d1); }
.shop-1 { --shop: light-dark(#b5382a, #f58b7a); }
.shop-2 { --shop: light-dark(#8f6200, #e6b54a); }
.shop-3 { --shop: light-dark(#3a4fb0, #9dacf7); }
.shop-4 { --shop: light-dark(#447420, #9bcb6e); }
.shop-5 { --shop: light-dark(#9a3684, #e796d4); }

body { background: var(--paper); color: var(--ink); }

/* A chapter is its lead, a plate and its afterword. On a wide screen the plate stays beside them. */
.chapter {
  display: flex;
  flex-direction: column;
  gap: 1.2rem 3.5rem;
  max-width: 40rem;
  margin: 0 auto;
  padding: 3.5rem 1rem;
}
.chapter + .chapter { border-top: 1px solid var(--hairline); }

/* On a narrow screen, the top of the plate rises into view for as long as a number is dragged. */
@media (width < 62rem) {
  .chapter:has(.dragging) > .plate {
    position: sticky;
    bottom: 0;
    z-index: 1;
    max-height: min(10.25rem + 56vw, 33.25rem);
    overflow: clip;
    box-shadow: 0 0 2rem #0006;
  }
  .chapter:has(.dragging) > .plate.rewritten { max-height: min(13rem + 56vw, 36rem); }
  .chapter:has(.dragging) .comparing { visibility: hidden; }
}

@media (width >= 62rem) {
  .chapter {
    display: grid;
    grid-template-columns: minmax(0, 5fr) minmax(0, 6fr);
    grid-template-rows: auto 1fr;
    max-width: 76rem;
    padding: 5rem 2rem;
  }
  .chapter > .plate { grid-area: 1 / 2 / 3; align-self: start; position: sticky; top: 1rem; }
}

.lead, .afterword { display: grid; gap: 1rem; align-content: start; font: 1.2rem/1.55 var(--serif); }
.lead h2 { display: flex; gap: 0.7rem; align-items: baseline; font-size: 2.1rem; line-height: 1.1; }
.numeral { color: var(--primary-text); font-style: italic; font-weight: 400; }
.name { color: var(--shop); }
main p, main h2, main h3 { margin: 0; }
.lead button, .afterword button { font: 600 0.875rem var(--font-sans); }
.chapter .row > button { border: 1px solid var(--faded); border-radius: 2rem; background: var(--sheet); color: var(--ink); }
.chapter .row > button:hover { background: var(--hairline); }
.chapter .row > button[aria-pressed="true"] { border-color: transparent; background: var(--shop, var(--ink)); color: var(--sheet); }
.product { font-family: var(--font-sans); font-weight: 700; font-variant-numeric: tabular-nums; }
.formula { font-size: 1.6rem; text-align: center; }
.hint { font: 0.8rem/1.4 var(--font-sans); color: var(--faded); }

/* A slip of paper holds whatever the reader can change, and a plate shows what comes of it. */
.slip, .plate { background: var(--sheet); border: 1px solid var(--hairline); border-radius: 0.5rem; }
.slip { padding: 1rem 1.2rem; }
.rules { display: grid; gap: 0.7rem; line-height: 1.8; }
.plate {
  display: grid;
  grid-template-columns: minmax(0, 1fr);
  gap: 0.6rem;
  margin: 0;
  padding: clamp(0.7rem, 2vw, 1.2rem);
  box-shadow: 0 0.8rem 2rem -1.2rem #4a351859;
}

/* Its height is fixed, so that the chart doesn't jump as the words change. */
.verdict { display: grid; align-content: start; min-height: 5.85rem; color: var(--faded); font-size: 0.9rem; line-height: 1.4; }
.rewritten > .verdict { min-height: 7.1rem; }
.verdict strong { font: 700 1.5rem/1.35 var(--serif); color: var(--ink); }

/* What the charts share. */
.chart { display: block; width: 100%; font-size: 12px; user-select: none; }
.chart text { fill: var(--shop, var(--faded)); }
.chart .axis-title, .chart .note { font-weight: 600; }
.chart .note { paint-order: stroke; stroke: var(--sheet); stroke-width: 4px; stroke-linejoin: round; }
.chart .grid-line { stroke: var(--hairline); }
.chart .dot { fill: var(--shop, var(--ink)); stroke: var(--sheet); stroke-width: 2; }

/* A chart shrinks with the screen, so its text has to grow to stay readable. */
@media (max-width: 32rem) {
  .chart { font-size: 17px; }
  .lead, .afterword { font-size: 1.1rem; }

  /* "From day 60" would push a headline onto a second line. */
  .rewritten > .verdict strong { font-size: 1.2rem; }
}
