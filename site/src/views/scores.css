.scores { grid-area: scores; display: grid; gap: 0.75rem }

.news h2 { font-size: 1.6rem }
.news p { min-height: 3lh; color: var(--soft-ink) }

.player {
  display: grid;
  grid-template-columns: 1fr auto;
  align-content: start;
  gap: 0.3rem 0;
  padding: 0.75rem 1rem;
  border-radius: 0.5rem;
  /* The corner is turned down, to show the player's paper. */
  background: linear-gradient(315deg, var(--paper) 1.1rem, var(--sheet) calc(1.1rem + 1px));
  box-shadow: 0 0 0 1px var(--rule);
  transition: box-shadow 0.2s;
}

.player.to-move { box-shadow: 0 0 0 2px var(--paper), 0 0.4rem 1rem -0.4rem var(--paper) }

h3 { font-size: 1.2rem }
small { color: var(--soft-ink); font: 0.85rem var(--font-sans) }

.total {
  grid-area: 1 / 2 / 3;
  color: var(--paper);
  font: 700 2.8rem / 1 var(--font-heading);
  font-variant-numeric: lining-nums;
}

.pulls, .claims { display: flex; align-items: center; color: var(--soft-ink); font-size: 0.85rem }
.pulls { flex-wrap: wrap; gap: 0.1rem }
.pulls span { display: flex; color: var(--paper) }
.pulls span:last-of-type { margin-right: 0.25rem }
.pulls .spent { opacity: 0.2 }
.claims { grid-column: 1 / 3; flex-wrap: wrap; gap: 0.35rem; min-height: 1.4rem }

.point {
  display: inline-grid;
  place-items: center;
  width: 1.4rem;
  height: 1.4rem;
  border-radius: 50%;
  background: var(--paper);
  color: white;
  font-size: 0.75rem;
  font-weight: 700;
}

.point.sealed { box-shadow: 0 0 0 2px var(--gold) }

/* The cards go side by side, except on a phone held sideways, where play.css stacks them. */
@media (max-width: 60rem) {
  .scores { display: flex; flex-wrap: wrap; align-content: start; gap: 0.5rem }
  .news { width: 100% }
  .news p { min-height: 2lh }
  .player { flex: 1 1 7.25rem; padding: 0.5rem 0.65rem }
  .total { grid-area: 1 / 2; font-size: 1.8rem }
  /* The padding keeps the words clear of the turned corner. */
  .pulls { grid-column: 1 / 3; padding-right: 0.4rem }
  .claims { display: none }
}

/* In high contrast, only patches of paper keep their own colors. Each is edged in the text's color,
   since some papers are close to black, and gold is close to white. */
@media (forced-colors: active) {
  .point {
    forced-color-adjust: none;
    width: 1.7rem;
    height: 1.7rem;
    margin: 2px;
    background-image: radial-gradient(circle, Canvas 0.48rem, transparent calc(0.48rem + 1px));
    color: CanvasText;
    box-shadow: 0 0 0 1px;
  }

  .point.sealed { box-shadow: 0 0 0 3px var(--gold), 0 0 0 4px }
}

/* The corner gets a layer of its own, so that the card's words keep the person's colors. */
@media (forced-colors: active) {
  .player { position: relative; isolation: isolate; outline: 1px solid }
  .player.to-move { outline: 3px solid Highlight }

  .player::before {
    content: "";
    forced-color-adjust: none;
    position: absolute;
    inset: 0;
    z-index: -1;
    border-radius: inherit;
    background: linear-gradient(315deg, var(--paper) calc(1.1rem - 1px), CanvasText 1.1rem, Canvas calc(1.1rem + 1px));
  }
}
