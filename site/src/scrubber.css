.scrubber, .entry { font: 700 0.9em/1.6 var(--font-sans); font-variant-numeric: tabular-nums; }

.scrubber {
  display: inline-block;
  padding: 0 0.3em;
  border-radius: 0.25em 0.25em 0 0;
  border-bottom: 2px dotted;
  background: color-mix(in srgb, var(--shop) 10%, transparent);
  color: var(--shop);
  white-space: nowrap;
  cursor: ew-resize;
  user-select: none;
  -webkit-user-select: none;
  touch-action: pan-y;
}
.scrubber::before { content: "‹ "; opacity: 0.5; }
.scrubber::after { content: " ›"; opacity: 0.5; }
.scrubber:hover, .scrubber.dragging { background: var(--shop); color: var(--sheet); border-color: transparent; }
.scrubber.dragging { position: relative; z-index: 2; }

.entry { display: inline-block; width: 7.6em; height: 1.7em; min-height: 0; padding: 0 0.4em; }
