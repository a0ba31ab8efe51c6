.welcome {
  position: relative;
  display: grid;
  grid-template-columns: minmax(0, 40rem) minmax(0, 32rem);
  gap: 0 3.5rem;
  place-content: center;
  align-items: center;
  min-height: calc(100dvh - 1rem);
}

.browse { position: absolute; top: 1rem; right: 0 }

form { display: grid; gap: 1.1rem }
h1 { font-size: clamp(2.3rem, 5vw, 3.8rem); line-height: 1 }
.lead { color: var(--soft-ink); font-size: 1.05rem; line-height: 1.5 }

fieldset { display: flex; flex-flow: row wrap; gap: 0.5rem; margin: 0; padding: 0; border: 0 }
legend { margin-bottom: 0.4rem; padding: 0; font-size: 0.85rem; font-weight: 600 }

.choice {
  flex: 1 1 0;
  height: auto;
  padding: 0.6rem 0.5rem;
  color: inherit;
}

.choice[aria-pressed="true"] { box-shadow: 0 0 0 2px var(--foreground) }

.allowance { display: grid; grid-template-columns: repeat(auto-fit, minmax(12rem, 1fr)); gap: 1.1rem 1.5rem }

.opponents .choice { flex-direction: column; gap: 0.15rem }
.opponents :global(svg) { width: 1.6rem; height: 1.6rem; stroke-width: 1.5 }
small { color: var(--soft-ink); font-size: 0.72rem; font-weight: 400 }

.swatch {
  flex: none;
  width: 1.2rem;
  height: 1.2rem;
  border-radius: 2px;
  background: linear-gradient(135deg, var(--first) 50%, var(--second) 50%);
}

.row { margin-top: 0.5rem }
.row button { flex: 1; height: 2.9rem; font-size: 1rem }

@media (max-width: 52rem) {
  .welcome { grid-template-columns: minmax(0, 32rem) }
  .floating { max-width: 15rem; margin: 0.5rem auto }
  .choice { flex-direction: column }
}

/* The ball fills the width, so it goes below the Shelf button. */
@media (width < 20rem) {
  .floating { margin-top: 2.5rem }
}

@media (forced-colors: active) {
  .choice { outline-color: ButtonText; color: ButtonText }
  .choice[aria-pressed="true"] { border-color: Highlight; background: Highlight; color: HighlightText; box-shadow: none }
  .choice:disabled { border-color: GrayText; color: GrayText; opacity: 1 }
  .choice:disabled[aria-pressed="true"] { background: GrayText; color: ButtonFace }
  small { color: inherit }
  .swatch { forced-color-adjust: none; outline: 1px solid }
}
