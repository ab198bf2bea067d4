aside {
  flex: none;
  width: min(19rem, 50vw - 1.5rem);
  padding: 0.7rem 1rem 0.9rem;
  border: 1px solid var(--hairline);
  border-radius: 0.8rem;
  background: rgb(4 18 36 / 0.92);
  font-variant-numeric: lining-nums tabular-nums;
  pointer-events: auto;
}

header { display: flex; align-items: center; justify-content: space-between; }
h2 { margin: 0; font-size: 1.2rem; font-weight: 400; font-style: italic; }
p { min-height: 3em; margin: 0.1rem 0 0.5rem; }

/* Beside the words, the button adds no height, and a double click's second half lands on the card. */
section { display: flex; align-items: center; justify-content: space-between; gap: 0.5rem; }
section button { flex: none; border: 1px solid var(--hairline); border-radius: 2rem; color: inherit; background: none; }
section button:hover:not([aria-disabled="true"]) { border-color: var(--primary); }

.gauge { display: grid; grid-template-columns: 4.4rem 1fr 2rem; align-items: center; color: var(--faint); }
.gauge b { color: white; font-weight: 400; text-align: end; }
.track, .track span { display: block; height: 6px; border-radius: 3px; background: rgb(255 255 255 / 0.14); }
.track span { background: #f2c063; transition: width 0.3s; }
.gauge:nth-of-type(2) .track span { background: #f6f1e6; }
.gauge:nth-of-type(3) .track span { background: #59e8cb; }

dl { display: flex; justify-content: space-between; gap: 0; margin: 0.6rem 0 0; text-align: center; }
dl div { display: block; }
dt { font-size: 0.75rem; font-weight: 400; color: var(--faint); }
dd { margin: 0; }
