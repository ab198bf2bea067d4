/* The heading and the card share the top of the window, so that neither can cover the other. */
.top {
  position: fixed;
  inset: 1.2rem 1.4rem auto;
  display: flex;
  gap: 0.4rem;
  align-items: start;
  justify-content: space-between;
  pointer-events: none;
}

footer {
  position: fixed;
  inset: auto 0 0;
  display: flex;
  flex-wrap: wrap;
  gap: 0.7rem 2rem;
  align-items: end;
  justify-content: space-between;
  padding: 0 1.4rem 1rem;
  pointer-events: none;
  user-select: none;
}
