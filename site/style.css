@import "stet/look";
@import "./windows.css";
@palette { color: #f2c063; gray: cool }

:root {
  --font-heading: "Iowan Old Style", Palatino, "Palatino Linotype", Georgia, serif;
  --faint: #b9d3e0;
  --glass: rgb(4 18 36 / 0.78);
  --hairline: rgb(190 225 245 / 0.28);
}

html, body { margin: 0; height: 100%; overflow: hidden; background: #06223f; }
main { color: #f6f1e6; }
main > canvas { position: fixed; inset: 0; width: 100%; height: 100%; touch-action: none; }
canvas.can-grab { cursor: grab; }
canvas.holding { cursor: grabbing; }

dialog { background: #081d35; }
dialog p { margin-block: 0.8rem; color: inherit; }
