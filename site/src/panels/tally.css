dl { display: flex; flex-wrap: wrap; justify-content: center; gap: 0 0.6rem; margin: 0; padding: 0.35rem 0.7rem; border-radius: 0.8rem; background: var(--glass); }
div { display: grid; grid-template-columns: auto auto; gap: 0; text-align: center; }
dd { grid-area: 1 / 2; margin: 0; font: 1.4rem/1.2 var(--font-heading); font-variant-numeric: lining-nums tabular-nums; }
dt { grid-area: 2 / 2; min-width: 3.4rem; font-size: 0.75rem; font-weight: 400; color: var(--faint); }
div + div::before { content: "+"; grid-area: 1 / 1; align-self: center; padding-right: 0.6rem; line-height: 1; color: var(--faint); }
div:last-child::before { content: "="; }

@media (max-width: 480px), (max-height: 480px) {
  dl { column-gap: 0.3rem; }
  dd { font-size: 1.05rem; }
  dt { min-width: 2.4rem; }
  div + div::before { padding-right: 0.3rem; }
}

/* On the narrowest phones, smaller type keeps the sum on one line as its figures grow. */
@media (max-width: 360px) {
  dl { padding-inline: 0.3rem; }
  dd { font-size: 0.9rem; }
  dt { min-width: 0; font-size: 0.6875rem; }
}

/* In the lowest windows, the tally has to fit under the card. */
@media (max-height: 319px) and (min-width: 481px) {
  dl { padding-block: 0.1rem; }
  dt { line-height: 1.2; }
}
