.controls { display: flex; flex-wrap: wrap; justify-content: center; gap: 0.4rem; pointer-events: auto; }
button, .zoom :global(button) { border: 1px solid var(--hairline); border-radius: 2rem; color: inherit; background: var(--glass); }
button:hover:enabled { border-color: var(--primary); }
.zoom { position: fixed; inset: auto 0.9rem 3rem auto; width: 8rem; }

@media (max-width: 900px) {
  .zoom { bottom: 7rem; }
}

@media (max-width: 480px) {
  .controls { gap: 0.25rem; }
  button:not(.icon) { padding-inline: 0.5rem; font-size: 0.75rem; }
  button:not(.icon) :global(svg) { display: none; }
}
