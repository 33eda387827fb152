aside { align-self: start; background: none; }
ul { margin: 0.6rem 0 0; color: var(--faded); font-size: 0.95rem; }
li + li { margin-top: 0.5rem; }
