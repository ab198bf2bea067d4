@import "stet/look";
@palette { color: #f2c063; gray: cool }

:root {
  --font-heading: "Iowan Old Style", Palatino, "Palatino Linotype", Georgia, serif;
  --faint: #b9d3e0;
  --glass: rgb(4 18 36 / 0.78);
  --hairline: rgb(190 225 245 / 0.28);
}

html, body { margin: 0; height: 100%; overflow: hidden; background: #06223f; }
main { color: #f6f1e6; }
main > canvas { position: fixed; inset: 0; width: 100%; height: 100%; touch-action: none; }
canvas.can-grab { cursor: grab; }
canvas.holding { cursor: grabbing; }

dialog { background: #081d35; }
dialog p { margin-block: 0.8rem; color: inherit; }

/* The heading and the card share the top of the window, so that neither can cover the other. */
.top {
  position: fixed;
  inset: 1.2rem 1.4rem auto;
  display: flex;
  gap: 0.4rem;
  align-items: start;
  justify-content: space-between;
  pointer-events: none;
}

@media (max-width: 700px), (max-height: 480px) {
  .top { inset: 0.4rem 0.4rem auto; }
}

@media (max-width: 700px) and (orientation: portrait) {
  .top { flex-direction: column-reverse; }
}

main > footer {
  position: fixed;
  inset: auto 0 0;
  display: flex;
  flex-wrap: wrap;
  gap: 0.7rem 2rem;
  align-items: end;
  justify-content: space-between;
  padding: 0 1.4rem 1rem;
  pointer-events: none;
  user-select: none;
}

@media (max-width: 900px) {
  main > footer { justify-content: center; padding-inline: 0.4rem; }
}

@media (max-height: 480px) {
  main > footer { row-gap: 0.3rem; padding-bottom: 0.4rem; }
}

/* A phone on its side is this low once the browser's bars show, so every panel closes up. */
@media (max-height: 319px) and (min-width: 481px) {
  main > footer { row-gap: 0.2rem; padding-bottom: 0.2rem; }
}
