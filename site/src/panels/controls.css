.controls { display: flex; flex-wrap: wrap; justify-content: center; gap: 0.4rem; pointer-events: auto; }

/* The buttons wrap in groups, so that none is left alone on a row. */
.controls > div { display: flex; gap: inherit; }
button, .zoom :global(button) { border: 1px solid var(--hairline); border-radius: 2rem; color: inherit; background: var(--glass); }
button:hover:enabled { border-color: var(--primary); }

/* The zoom buttons stand on the footer, however many rows that has. */
.zoom { position: absolute; inset: auto 0.9rem 100% auto; width: 8rem; pointer-events: auto; }
