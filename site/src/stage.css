/* The sight only shows while the keyboard is on the sea. */
.sight {
  display: none;
  position: fixed;
  width: 22px;
  height: 22px;
  translate: -50% -50%;
  border: 2px dashed white;
  border-radius: 50%;
  box-shadow: 0 0 0 2px #021226, inset 0 0 0 2px #021226;
  pointer-events: none;
}

canvas:focus-visible { outline-offset: -3px; }
canvas:focus-visible + .sight { display: block; }
canvas.holding + .sight { border: 3px solid var(--primary); }
