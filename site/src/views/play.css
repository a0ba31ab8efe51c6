.play {
  grid-template-areas: "scores stage survey" "advice stage survey";
  grid-template-rows: auto 1fr;
}

.stage {
  grid-area: stage;
  justify-self: center;
  width: min(100%, max(100dvh - 9rem, 18rem));
}

@media (max-width: 60rem) {
  .play { grid-template-areas: "scores" "stage" "survey" "advice"; grid-template-rows: auto }
  .play.finished { grid-template-areas: "scores" "stage" "advice" "survey" }
  .stage { max-width: 34rem }
}

/* A phone held sideways. The ball is beside the scores, as tall as the room under the masthead. It's
   played on, so it's never under 260px, and the two columns need 35rem. A replay's need less. */
@media screen and (orientation: landscape) and (35rem <= width <= 60rem) and (max-height: 32rem) {
  .play, .play.finished {
    --picture-width: clamp(260px, 100svh - 3.5rem, 50vw);
    grid-template:
      "scores stage" auto
      "advice stage" 1fr
      "survey survey" auto
      / minmax(0, 1fr) var(--picture-width);
  }

  .stage, :global(.survey figure) { justify-self: center; width: min(100%, var(--picture-width)) }

  /* The masthead and the cards make room for it. They and the map do the same on other screens. */
  :global(.page .masthead) { min-height: 3rem }
  :global(.scores .player) { flex-basis: 100% }
}
