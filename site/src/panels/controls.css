.controls { display: flex; flex-wrap: wrap; justify-content: center; gap: 0.4rem; pointer-events: auto; }

/* The buttons wrap in groups, so that none is left alone on a row. */
.controls > div { display: flex; gap: inherit; }
button, .zoom :global(button) { border: 1px solid var(--hairline); border-radius: 2rem; color: inherit; background: var(--glass); }
button:hover:enabled { border-color: var(--primary); }

/* The zoom buttons stand on the footer, however many rows that has. */
.zoom { position: absolute; inset: auto 0.9rem 100% auto; width: 8rem; pointer-events: auto; }

/* In a low window, the followed larva's card needs the right side. */
@media (max-height: 480px) {
  .zoom { inset: auto auto 100% 0; }
}

@media (max-width: 700px), (max-height: 480px) {
  button:not(.icon) :global(svg) { display: none; }
}

@media (max-width: 480px) {
  .controls { gap: 0.25rem; }
  button:not(.icon) { padding-inline: 0.5rem; font-size: 0.75rem; }
}
