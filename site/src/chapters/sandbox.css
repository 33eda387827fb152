.seller { gap: 0; padding-block: 0.5rem 0.8rem; border-top: 3px solid var(--shop); font-size: 1.05rem; line-height: 2; }
.nameplate { display: flex; flex-wrap: wrap; align-items: center; justify-content: space-between; font-size: 1.3rem; }
