/* The words float over the sea, and let the pointer through to it. */
header {
  padding: 0.5rem 1rem 0.7rem;
  border-radius: 0.8rem;
  background: var(--glass);
  user-select: none;
}

h1 { margin: 0; font-size: 1.8rem; font-weight: 400; font-style: italic; }
p { margin: 0.15rem 0 0; }
.key { display: flex; align-items: center; gap: 0.5rem; font-size: 0.75rem; color: var(--faint); }
.key span { width: 3.5rem; height: 5px; border-radius: 3px; background: linear-gradient(90deg, #ffce59, #ff7c86, #8b7cff); }
