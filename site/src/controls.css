select {
  display: inline-block;
  width: auto;
  height: 1.75em;
  min-height: 0;
  field-sizing: content;
  padding-block: 0;
  padding-inline-start: 0.4em;
  border: 0;
  border-radius: 0.25em;
  box-shadow: none;
  background-color: color-mix(in srgb, var(--shop) 10%, var(--sheet));
  color: var(--shop);
  font: 700 0.9em/1.75 var(--font-sans);
  vertical-align: baseline;
  cursor: pointer;
}
