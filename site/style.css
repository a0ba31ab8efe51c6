@import "stet/look";

@palette { color: #a8452e; gray: warm; buttons: ink }

:root {
  --font-heading: "Iowan Old Style", "Palatino Linotype", Palatino, Georgia, "Liberation Serif", serif;
  --desk: #f1e7d6;
  --sheet: #fffdf8;
  --rule: #ddcfb8;
  --soft-ink: #675c55;
  --gold: #ffd24d;
}

html, body { background: var(--desk) }
h1, h2, h3, p { margin: 0 }
h2, h3 { font-family: var(--font-heading) }
:where(.page) button:where(:not(.primary, .danger)) { background: var(--sheet); border: 1px solid var(--rule) }
:where(.page) button:where(:not(.primary, .danger):enabled:hover) { border-color: var(--soft-ink) }
canvas { display: block; width: 100%; height: auto }

/* The page sets --first and --second to the players' papers. */
.first { --paper: var(--first) }
.second { --paper: var(--second) }

.page { max-width: 96rem; margin: auto; padding: 0 clamp(0.75rem, 2.2vw, 2rem) 1rem; background: none }

.unsaved {
  position: sticky;
  top: 0;
  z-index: 1;
  padding: 0.5rem 0.75rem;
  border-radius: 0 0 0.5rem 0.5rem;
  background: #a8452e;
  color: white;
  font-size: 0.875rem;
  text-align: center;
}

/* The wait is usually too short to be worth a word. */
.opening { padding: 4rem 0; color: var(--soft-ink); text-align: center; animation: unseen 0.4s }
@keyframes unseen { from, to { opacity: 0 } }

/* On a phone held sideways, play.css makes this lower. */
.masthead { display: flex; align-items: center; gap: 0.5rem; min-height: 4.25rem }
.masthead h1 { margin-right: auto; font-size: clamp(1.15rem, 4vw, 1.7rem) }

/* Away from the game, a phone's masthead gives its room to the way back. */
@media (max-width: 48rem) {
  .away h1 { display: none }
  .away .back { margin-right: auto }
}

@media (max-width: 28rem) {
  .masthead { gap: 0.3rem }
  .masthead button { padding-inline: 0.45rem; font-size: 0.875rem }
  .away .new { display: none }
}

/* With a large font, a phone has no room for the title beside the buttons. */
@media (width < 20rem) {
  .masthead { flex-wrap: wrap; padding-block: 0.4rem }
  .masthead h1, .masthead .back { width: 100% }
  .masthead button { flex: 1 1 auto }
}

/* A game and a replay share these columns. Each screen's own sheet says what goes in them, and can
   override them, since :where() has no specificity. */
:where(.tabletop) {
  display: grid;
  grid-template-columns: 16rem minmax(0, 1fr) clamp(17rem, 27vw, 25rem);
  gap: 0.75rem 1rem;
  align-items: start;
}

@media (max-width: 60rem) {
  :where(.tabletop) { grid-template-columns: minmax(0, 1fr) }
}

.floating {
  background:
    radial-gradient(32% 4% at 50% 96%, #6b4a2440, transparent),
    radial-gradient(closest-side, #d9c6a5 60%, transparent);
}

/* A slip of paper that lies on the desk. */
.slip {
  display: grid;
  gap: 0.7rem;
  padding: 0.9rem 1rem;
  border-radius: 0.5rem;
  background: var(--sheet);
  box-shadow: 0 0 0 1px var(--rule);
}

.slip h3 { font-size: 1.1rem }
.advice { grid-area: advice }
figure { margin: 0 }
figcaption { margin-top: 0.25rem; color: var(--soft-ink); font-size: 0.8rem; text-align: center }

@media print {
  html, body { background: none }
  .masthead button, .unsaved { display: none }
}
