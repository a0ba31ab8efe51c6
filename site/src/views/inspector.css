.inspector { grid-template-rows: auto 1fr; min-height: 9.75rem }
.offering { min-height: 12.75rem }

select { width: 100%; font-weight: 600 }

.prospects { color: var(--soft-ink) }
.tallies { display: flex; flex-wrap: wrap; justify-content: space-between; gap: 0.25rem 0.75rem }
.tally { display: flex; align-items: center; gap: 0.45rem }

.tally i {
  width: 0.7rem;
  height: 0.7rem;
  rotate: 45deg;
  border: 1px solid var(--paper, #b7a78d);
  background: var(--paper, transparent);
}

/* The tallies may take two lines, and the map below mustn't move between a finger's two taps. */
@media (width < 20rem) {
  .inspector { min-height: 11.75rem }
  .offering { min-height: 14.75rem }
}

@media (forced-colors: active) {
  .tally i { forced-color-adjust: none; border-color: CanvasText }
}
