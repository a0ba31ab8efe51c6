@import "stet/look";

@palette { color: #a8452e; gray: warm; buttons: ink }

:root {
  --font-heading: "Iowan Old Style", "Palatino Linotype", Palatino, Georgia, "Liberation Serif", serif;
  --desk: #f1e7d6;
  --sheet: #fffdf8;
  --rule: #ddcfb8;
  --soft-ink: #675c55;
  --gold: #ffd24d;
}

html, body { background: var(--desk) }
h1, h2, h3, p { margin: 0 }
h2, h3 { font-family: var(--font-heading) }
:where(.page) button:where(:not(.primary, .danger)) { background: var(--sheet); border: 1px solid var(--rule) }
:where(.page) button:where(:not(.primary, .danger):enabled:hover) { border-color: var(--soft-ink) }
canvas { display: block; width: 100%; height: auto }

/* The page sets --first and --second to the players' papers. */
.first { --paper: var(--first) }
.second { --paper: var(--second) }

.page { max-width: 96rem; margin: auto; padding: 0 clamp(0.75rem, 2.2vw, 2rem) 1rem; background: none }

.unsaved {
  position: sticky;
  top: 0;
  z-index: 1;
  padding: 0.5rem 0.75rem;
  border-radius: 0 0 0.5rem 0.5rem;
  background: #a8452e;
  color: white;
  font-size: 0.875rem;
  text-align: center;
}

/* The wait is usually too short to be worth a word. */
.opening { padding: 4rem 0; color: var(--soft-ink); text-align: center; animation: unseen 0.4s }
@keyframes unseen { from, to { opacity: 0 } }

.masthead { display: flex; align-items: center; gap: 0.5rem; min-height: 4.25rem }
.masthead h1 { margin-right: auto; font-size: clamp(1.15rem, 4vw, 1.7rem) }

.play {
  display: grid;
  grid-template:
    "scores stage survey" auto
    "advice stage survey" 1fr
    / 16rem minmax(0, 1fr) clamp(17rem, 27vw, 25rem);
  gap: 0.75rem 1rem;
  align-items: start;
}

.stage {
  grid-area: stage;
  justify-self: center;
  width: min(100%, max(100dvh - 9rem, 18rem));
}

.floating {
  background:
    radial-gradient(32% 4% at 50% 96%, #6b4a2440, transparent),
    radial-gradient(closest-side, #d9c6a5 60%, transparent);
}

#ball { touch-action: none; cursor: grab }
canvas.clickable, #ball.clickable { cursor: pointer }

.tools { display: flex; flex-wrap: wrap; justify-content: center; gap: 0.5rem; margin-top: 0.5rem }

/* A slip of paper that lies on the desk. */
.slip {
  display: grid;
  gap: 0.7rem;
  padding: 0.9rem 1rem;
  border-radius: 0.5rem;
  background: var(--sheet);
  box-shadow: 0 0 0 1px var(--rule);
}

.slip h3 { font-size: 1.1rem }
.advice { grid-area: advice }
.survey { grid-area: survey; display: grid; gap: 0.75rem }
figure { margin: 0 }
figcaption { margin-top: 0.25rem; color: var(--soft-ink); font-size: 0.8rem; text-align: center }

.point {
  display: inline-grid;
  place-items: center;
  width: 1.4rem;
  height: 1.4rem;
  border-radius: 50%;
  background: var(--paper);
  color: white;
  font-size: 0.75rem;
  font-weight: 700;
}

.point.sealed { box-shadow: 0 0 0 2px var(--gold) }

@media (max-width: 60rem) {
  .play { grid-template: "scores" "stage" "survey" "advice" / minmax(0, 1fr) }
  .play.finished { grid-template-areas: "scores" "stage" "advice" "survey" }
  .stage { max-width: 34rem }
  .survey { grid-template-columns: repeat(auto-fit, minmax(min(17rem, 100%), 1fr)); align-items: center }
  .survey figure { order: 1 }
}

/* A phone held sideways. The ball is beside the scores, as tall as the room under the masthead. */
@media screen and (orientation: landscape) and (35rem <= width <= 60rem) and (max-height: 32rem) {
  .masthead { min-height: 3rem }

  .play, .play.finished {
    --picture-width: clamp(260px, 100svh - 3.5rem, 50vw);
    grid-template:
      "scores stage" auto
      "advice stage" 1fr
      "survey survey" auto
      / minmax(0, 1fr) var(--picture-width);
  }

  .stage, .survey figure { justify-self: center; width: min(100%, var(--picture-width)) }
}

/* Away from the game, a phone's masthead gives its room to the way back. */
@media (max-width: 48rem) {
  .away h1 { display: none }
  .away .back { margin-right: auto }
}

@media (max-width: 28rem) {
  .masthead { gap: 0.3rem }
  .masthead button { padding-inline: 0.45rem; font-size: 0.875rem }
  .away .new { display: none }
}

/* With a large font, a phone has no room for the title beside the buttons. */
@media (width < 20rem) {
  .masthead { flex-wrap: wrap; padding-block: 0.4rem }
  .masthead h1, .masthead .back { width: 100% }
  .masthead button { flex: 1 1 auto }
}

/* In high contrast, only patches of paper keep their own colors. Each is edged in the text's color,
   since some papers are close to black, and gold is close to white. */
@media (forced-colors: active) {
  .point {
    forced-color-adjust: none;
    width: 1.7rem;
    height: 1.7rem;
    margin: 2px;
    background-image: radial-gradient(circle, Canvas 0.48rem, transparent calc(0.48rem + 1px));
    color: CanvasText;
    box-shadow: 0 0 0 1px;
  }

  .point.sealed { box-shadow: 0 0 0 3px var(--gold), 0 0 0 4px }
}

@media print {
  html, body { background: none }
  .masthead button, .unsaved { display: none }
}
