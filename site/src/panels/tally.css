dl { display: flex; flex-wrap: wrap; justify-content: center; gap: 0 0.6rem; margin: 0; padding: 0.35rem 0.7rem; border-radius: 0.8rem; background: var(--glass); }
div { display: grid; grid-template-columns: auto auto; gap: 0; text-align: center; }
dd { grid-area: 1 / 2; margin: 0; font: 1.4rem/1.2 var(--font-heading); font-variant-numeric: lining-nums tabular-nums; }
dt { grid-area: 2 / 2; min-width: 3.4rem; font-size: 0.75rem; font-weight: 400; color: var(--faint); }
div + div::before { content: "+"; grid-area: 1 / 1; align-self: center; padding-right: 0.6rem; line-height: 1; color: var(--faint); }
div:last-child::before { content: "="; }
