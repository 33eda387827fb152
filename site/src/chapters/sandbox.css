.seller { gap: 0; padding-block: 0.5rem 0.8rem; border-top: 3px solid var(--shop); font-size: 1.05rem; line-height: 2; }
.nameplate { display: flex; flex-wrap: wrap; align-items: center; justify-content: space-between; font-size: 1.3rem; }
.seller button.ghost { justify-self: start; margin: 0.3rem 0 0 -0.5rem; color: var(--shop); }

.rewrite { margin-top: 0.6rem; padding: 0.4rem 0 0 0.8rem; border-top: 1px dashed var(--hairline); border-left: 3px solid var(--shop); }
.rewrite .nameplate { gap: 0.3rem; margin-bottom: 0.2rem; font-size: inherit; }
