/* The words float over the sea, and let the pointer through to it. */
header {
  position: fixed;
  inset: 0 auto auto 0;
  padding: 1.1rem min(7rem, 8vw) 3.5rem 1.4rem;
  background: radial-gradient(farthest-side at 0 0, rgb(2 14 32 / 0.6) 35%, transparent);
  text-shadow: 0 1px 5px #021226;
  pointer-events: none;
  user-select: none;
}

h1 { margin: 0; font-size: 1.8rem; font-weight: 400; font-style: italic; }
p { margin: 0.15rem 0 0; }
.key { display: flex; align-items: center; gap: 0.5rem; font-size: 0.75rem; color: var(--faint); }
.key span { width: 3.5rem; height: 5px; border-radius: 3px; background: linear-gradient(90deg, #ffce59, #ff7c86, #8b7cff); }
