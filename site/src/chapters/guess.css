.guess-form { display: grid; gap: 0.4rem; }
.guess-form label { font: 600 1.1rem var(--serif); }
.guess-form input { width: 100%; }
.guess-form button { justify-self: start; margin-top: 0.6rem; }
.guessed { font: 700 2rem/1.2 var(--font-sans); font-variant-numeric: tabular-nums; }

/* Each label has no width, so that it's centered on its stop. */
.scale { display: flex; justify-content: space-between; padding: 0 0.5rem; }
.scale span { display: flex; justify-content: center; width: 0; font: 0.75rem var(--font-sans); color: var(--faded); }

.tags { display: grid; grid-template-columns: 3.2rem 1fr 1fr; gap: 0.5rem; align-items: center; }
.tag {
  display: flex;
  flex-wrap: wrap;
  justify-content: space-between;
  padding: 0.8rem 0.7rem 0.8rem 1.3rem;
  background: color-mix(in srgb, var(--shop) 12%, var(--sheet));
  clip-path: polygon(0 50%, 0.9rem 0, 100% 0, 100% 100%, 0.9rem 100%);
  font-weight: 600;
  font-variant-numeric: tabular-nums;
}
.tag.secret { background: color-mix(in srgb, var(--shop) 20%, var(--sheet)); }
.gap { padding-left: 1rem; color: var(--faded); }
