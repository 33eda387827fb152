header { overflow: hidden; background: radial-gradient(circle at 75% 45%, #1d5560, #102e36 60%); color: #f6efe1; }

.spread {
  display: flex;
  flex-wrap: wrap;
  gap: 3rem 4rem;
  align-items: center;
  justify-content: center;
  max-width: 76rem;
  min-height: min(88vh, 50rem);
  margin: 0 auto;
  padding: 3rem clamp(1rem, 3vw, 2rem);
}

.words { flex: 1 1 24rem; }
.kicker { margin: 0; color: #9fd3d6; font-size: 0.8rem; font-weight: 600; letter-spacing: 0.14em; text-transform: uppercase; }
h1 { margin: 0.8rem 0 1.4rem; font-size: clamp(3rem, 7vw, 5.6rem); line-height: 1; }
h1 em { color: #f3c948; white-space: nowrap; }
.standfirst { max-width: 34rem; margin: 0 0 1.4rem; font: clamp(1.1rem, 2vw, 1.35rem)/1.5 var(--serif); }
a { color: #f3c948; font: italic 1.2rem var(--serif); }

/* Everything on the book is measured in ems, so that it scales as one. */
.book { position: relative; width: 20em; margin: 0 3em; font-size: clamp(0.75rem, 1.3vw, 1.05rem); rotate: 4deg; }
.book svg { display: block; width: 100%; font-family: var(--serif); filter: drop-shadow(0 1.5em 1.5em #0008); }

.sticker {
  position: absolute;
  padding: 0.25em 0.6em;
  border-radius: 0.25em;
  background: #fffdf7;
  box-shadow: 0 0.1em 0.35em #0006;
  color: #29221a;
  font-weight: 700;
  text-decoration: line-through #b5382aaa 0.07em;
}
.sticker-0 { --turn: 0; top: 33%; right: -3%; rotate: 7deg; }
.sticker-1 { --turn: 1; top: 41%; right: -6%; rotate: -6deg; }
.sticker-2 { --turn: 2; top: 49%; right: -9%; rotate: 4deg; font-size: 1.1em; }
.sticker-3 { --turn: 3; top: 58%; right: -7%; rotate: -5deg; font-size: 1.2em; }
.sticker-4 { --turn: 4; top: 68%; right: -11%; rotate: 3deg; font-size: 1.3em; }
.sticker-5 { --turn: 6; top: 84%; right: -10%; rotate: -9deg; font-size: 2.3em; background: #f3c948; text-decoration: none; }

@media (prefers-reduced-motion: no-preference) {
  .sticker { animation: slap 220ms calc(var(--turn) * 260ms) ease-in backwards; }
}

@keyframes slap { from { opacity: 0; scale: 1.7; } }
