.survey { grid-area: survey; display: grid; gap: 0.75rem }

@media (max-width: 60rem) {
  .survey { grid-template-columns: repeat(auto-fit, minmax(min(17rem, 100%), 1fr)); align-items: center }
  .survey figure { order: 1 }
}
