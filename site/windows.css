/* Every size and shape of window at which the styles change, from the largest to the smallest. No
   other sheet has a media query. Each selector here names its panel or its parent, which makes it
   outrank the rule in that panel's own sheet. */

/* Any wide window: a large picture's label goes beside it. */
@media (orientation: landscape) {
  .log .large { grid-template-columns: min(100dvh - 3rem, 100vw - 17rem) 13rem; }
}

/* The tally and the buttons are centered, since they may not share a row. */
@media (max-width: 900px) {
  main > footer { justify-content: center; padding-inline: 0.4rem; }
}

/* Small, in either direction. */
@media (max-width: 700px), (max-height: 480px) {
  main > .top { inset: 0.4rem 0.4rem auto; }
  .story { padding: 0.3rem 0.7rem 0.4rem; }
  .controls button:not(.icon) svg { display: none; }

  /* The title gives up its room to the card and to whoever is followed. */
  .heading { padding: 0.2rem 0.7rem 0.35rem; }
  .heading h1 { font-size: 1.4rem; }
  .heading.with-card h1 { position: absolute; clip-path: inset(50%); }

  /* In the log, a label goes beside its picture, so that a whole entry is in view. */
  .log > header { padding: 0.35rem 0.6rem; }
  .log h2 { font-size: 1.1rem; }
  .log .drawer { padding: 0 0.6rem 0.6rem; }
  .log ul { grid-template-columns: repeat(auto-fill, minmax(min(16rem, 100%), 1fr)); gap: 0.5rem; }
  .log li { flex-direction: row; gap: 0.5rem; padding: 0.45rem; }
  .log .thumbnail { align-self: start; width: min(38%, 7.5rem); margin: 0; }
  .log li h4 { font-size: 1.05rem; }
  .log li footer { padding-top: 0.2rem; font-size: 0.75rem; }
  .log li footer button { padding-inline: 0.5rem; font-size: inherit; }
}

/* An upright phone: the card takes the whole width, and the caption goes under it. */
@media (max-width: 700px) and (orientation: portrait) {
  main > .top { flex-direction: column-reverse; }
  .story { width: 100%; background: #041224; }
}

/* The smallest upright phones: the key gives way to the card too. */
@media (max-height: 600px) and (orientation: portrait) {
  .heading.with-card .key { display: none; }
}

/* The card is at its narrowest here, and a walker's words have to stay on two lines. */
@media (max-width: 560px) and (orientation: landscape) {
  .story section { gap: 0.25rem; }
  .story section button { padding-inline: 0.35rem; }
}

/* Narrow or low. */
@media (max-width: 480px), (max-height: 480px) {
  .tally { column-gap: 0.3rem; }
  .tally dd { font-size: 1.05rem; }
  .tally dt { min-width: 2.4rem; }
  .tally div + div::before { padding-right: 0.3rem; }
}

/* Narrow. */
@media (max-width: 480px) {
  footer > .controls { gap: 0.25rem; }
  .controls button:not(.icon) { padding-inline: 0.5rem; font-size: 0.75rem; }
}

/* Low: the card needs the right side, so the zoom buttons go to the left. */
@media (max-height: 480px) {
  main > footer { row-gap: 0.3rem; padding-bottom: 0.4rem; }
  footer > .zoom { inset: auto auto 100% 0; }
}

/* The narrowest: smaller type keeps the sum on one line as its figures grow. */
@media (max-width: 360px) {
  .tally { padding-inline: 0.3rem; }
  .tally dd { font-size: 0.9rem; }
  .tally dt { min-width: 0; font-size: 0.6875rem; }
}

/* The lowest, such as a phone on its side once the browser's bars show. Every panel closes up, to
   keep the card above the tally and leave room for whoever is followed. */
@media (max-height: 319px) and (min-width: 481px) {
  main > footer { row-gap: 0.2rem; padding-bottom: 0.2rem; }
  .heading p, .story :is(p, .gauge, dt, dd), .tally dt { line-height: 1.2; }
  .story p { min-height: 2.4em; margin: 0 0 0.25rem; }
  .story dl { margin-top: 0.25rem; }
  .tally { padding-block: 0.1rem; }
}
