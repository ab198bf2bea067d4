/* The heading and the way out stay put, and the drawer scrolls under them. */
.log {
  display: flex;
  flex-direction: column;
  gap: 0;
  width: min(64rem, 100vw - 1rem);
  max-width: none;
  height: min(56rem, 100dvh - 1rem);
  max-height: none;
  padding: 0;
  overflow: hidden;
  font-variant-numeric: lining-nums tabular-nums;
}

header { display: flex; align-items: center; justify-content: space-between; gap: 0.5rem; margin: 0; padding: 0.7rem 1.2rem; border-bottom: 1px solid var(--hairline); }
header button { flex: none; border: 1px solid var(--hairline); border-radius: 2rem; color: inherit; background: var(--glass); }
h2, h3, h4 { margin: 0; font-family: var(--font-heading); font-weight: 400; }
h2 { font-size: 1.5rem; font-style: italic; }
h3 { margin: 0.9rem 0 0.6rem; font-size: 0.9rem; letter-spacing: 0.16em; font-variant-caps: small-caps; color: var(--primary); }
h4 { font-size: 1.2rem; font-style: italic; }

.drawer { margin: 0; padding: 0 1.2rem 1.2rem; overflow-y: auto; overscroll-behavior: contain; outline: none; }
ul { display: grid; grid-template-columns: repeat(auto-fill, minmax(12rem, 1fr)); gap: 1rem; margin: 0; padding: 0; list-style: none; }

/* Each stone has a card of ivory, printed in dark ink. */
li {
  display: flex;
  flex-direction: column;
  margin: 0;
  padding: 0.7rem 0.8rem;
  border-radius: 0.3rem;
  background: #f4eddd;
  color: #2b2318;
}

.log p { margin: 0; }
.thumbnail { display: block; width: 100%; margin: 0.1rem 0 0.5rem; padding: 0; border-radius: 0; cursor: zoom-in; }
.label { display: flex; flex: 1; flex-direction: column; min-width: 0; margin: 0; }
.shares { display: flex; height: 5px; margin: 0.4rem 0 0.25rem; border-radius: 3px; overflow: hidden; background: #ddd2ba; }
.shares span:nth-child(1) { background: #eeb02c; }
.shares span:nth-child(2) { background: #ff7c86; }
.shares span:nth-child(3) { background: #8b7cff; }
dl { display: flex; justify-content: space-between; gap: 0 0.5rem; margin: 0; font-size: 0.8rem; }
dl div { display: block; line-height: 1.25; }
dt { font-size: inherit; font-weight: 400; color: #62553f; }
dd { margin: 0; font-size: inherit; font-weight: 600; }
.log .average { margin-top: 0.15rem; font-size: 0.8rem; color: #62553f; }
.log .wisest { display: flex; align-items: center; gap: 0.3rem; align-self: start; margin-top: 0.5rem; padding: 0.1rem 0.6rem; border-radius: 1rem; background: #f2c063; font-weight: 600; }

footer { display: flex; flex-wrap: wrap; align-items: center; justify-content: space-between; gap: 0.3rem; margin: auto 0 0; padding: 0.5rem 0 0; }
footer button { border: 0; border-radius: 2rem; background: #0d3557; color: #f6f1e6; }
li :focus-visible, .large :focus-visible { outline: 2px solid #0d3557; outline-offset: 2px; }
.state { font-weight: 600; }
.leaving { color: #a83800; }

/* The picture is as large as the window allows, with its label under it or beside it. */
.large {
  display: grid;
  grid-template-columns: min(100vw - 3rem, 100dvh - 14rem);
  gap: 0.6rem 1rem;
  width: fit-content;
  max-width: none;
  max-height: none;
  margin: auto;
  padding: 0.9rem;
  border-radius: 0.3rem;
  background: #f4eddd;
  color: #2b2318;
}
