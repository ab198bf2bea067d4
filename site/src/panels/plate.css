.plate { position: relative; display: block; width: 100%; aspect-ratio: 1; margin: 0; background: #e9dfc7; }
canvas { position: absolute; inset: 0; width: 100%; height: 100%; }

/* A fine rule frames the picture. */
.plate::after { content: ""; position: absolute; inset: 0; border: 1px solid #b7a683; }
