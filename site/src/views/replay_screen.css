.replay { grid-template-areas: "scores stage survey" }

.column { display: flex; flex-direction: column; gap: 0.75rem }
.middle { gap: 0.5rem }
.held { align-self: center; width: min(100%, max(100dvh - 21.5rem, 18rem)) }
.middle :global(.tools) { margin: 0 }

.stepper { display: flex; align-items: center; justify-content: center; gap: 0.4rem }
.stepper button { gap: 0.2rem; padding-inline: 0.6rem; touch-action: manipulation }

.count {
  min-width: 7.5rem;
  font: 700 1.1rem var(--font-heading);
  font-variant-numeric: lining-nums tabular-nums;
  text-align: center;
  white-space: nowrap;
}

.moves {
  display: grid;
  grid-template-columns: repeat(auto-fill, minmax(2.5rem, 1fr));
  gap: 0.25rem;
  margin: 0.25rem 0 0;
  padding: 0;
  list-style: none;
}

.moves li { margin: 0 }

.moves button {
  display: flex;
  flex-direction: column;
  gap: 0;
  width: 100%;
  height: 2.6rem;
  padding: 0;
  border-bottom: 3px solid var(--paper);
  border-radius: 0.3rem;
  line-height: 1.15;
}

.moves small { color: var(--soft-ink); font-size: 0.68rem }
.moves .pull { border-color: var(--paper); background: color-mix(in srgb, var(--paper) 18%, var(--sheet)) }
.moves .pull small { color: inherit; font-size: 0.64rem }
.moves [aria-current] { background-color: var(--foreground); color: var(--sheet) }
.moves [aria-current] small { color: inherit }

/* One column, in which the ball shrinks until the buttons under it show too. */
@media (max-width: 60rem) {
  .replay { grid-template-areas: "scores" "stage" "stepper" "tools" "advice" "keepsake" "moves" "survey" }
  .column { display: contents }
  .held { grid-area: stage; justify-self: center; width: clamp(10rem, 100svh - 21rem, min(100%, 34rem)) }
  .stepper { grid-area: stepper }
  .middle :global(.tools) { grid-area: tools }
  .moves { grid-area: moves; margin: 0 }
}

/* There's no room for the count between the buttons, so it goes above them. */
@media (max-width: 32rem), (60rem < width <= 68rem), (width <= 60rem) and (max-height: 32rem) {
  .stepper { display: grid; grid-template-columns: repeat(4, auto); justify-content: normal; gap: 0.3rem }
  .stepper button { gap: 0.125rem; min-height: 2.5rem; padding-inline: 0.2rem; font-size: 0.875rem }
  .count { grid-area: 1 / 1 / 2 / 5; line-height: 1.1 }
}

@media (width < 20rem) {
  .stepper { grid-template-columns: 1fr 1fr }
  .count { grid-column: 1 / 3 }
}

/* A phone held sideways. The buttons are beside the ball, where no change of words can move them.
   This ball is only looked at, so it may shrink, and two columns fit from 32rem. The game's need 35. */
@media screen and (orientation: landscape) and (32rem <= width <= 60rem) and (max-height: 32rem) {
  .replay {
    --picture-width: min(100svh - 3.5rem, 46vw);
    grid-template:
      "stepper stage" auto
      "scores stage" auto
      "scores tools" 1fr
      "keepsake advice" auto
      "moves moves" auto
      "survey survey" auto
      / minmax(0, 1fr) var(--picture-width);
  }

  .held { width: 100% }
}

/* The button's border takes the person's color, so the paper is a strip above it. */
@media (forced-colors: active) {
  .moves button { position: relative; height: 2.8rem; padding-bottom: 0.4rem; border-bottom-width: 1px }
  .moves [aria-current] { outline-color: ButtonText; border-color: Highlight; background: Highlight; color: HighlightText }

  .moves button::after {
    content: "";
    forced-color-adjust: none;
    position: absolute;
    inset: auto 0 0;
    height: 0.4rem;
    border-top: 1px solid ButtonText;
    background: var(--paper);
  }
}
