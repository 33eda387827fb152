select {
  display: inline-block;
  width: auto;
  height: 1.75em;
  min-height: 0;
  field-sizing: content;
  padding-block: 0;
  padding-inline-start: 0.4em;
  border: 0;
  border-radius: 0.25em;
  box-shadow: none;
  background-color: color-mix(in srgb, var(--shop) 10%, var(--sheet));
  color: var(--shop);
  font: 700 0.9em/1.75 var(--font-sans);
  vertical-align: baseline;
  cursor: pointer;
}

.week { display: inline-flex; gap: 2px; vertical-align: middle; }
.week button.plain {
  display: grid;
  place-content: center;
  width: 1.8rem;
  height: 1.8rem;
  min-height: 0;
  padding: 0;
  border: 1px solid var(--hairline);
  border-radius: 50%;
  color: var(--faded);
  font: 600 0.7rem var(--font-sans);
}
.week button.plain:hover { border-color: var(--shop); }
.week button.plain[aria-pressed="true"] { border-color: var(--shop); background: var(--shop); color: var(--sheet); }
