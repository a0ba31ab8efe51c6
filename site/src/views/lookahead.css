.choices { min-height: 2lh; color: var(--soft-ink) }
.suggestion { font-weight: 700 }
[role="status"]:empty { margin-top: -0.7rem }

dl {
  display: grid;
  grid-template-columns: 1fr auto;
  gap: 0.15rem;
  margin: 0.6rem 0 0;
  font-size: 0.8rem;
}

dt { color: var(--soft-ink) }
dd { margin: 0; text-align: right; font-variant-numeric: tabular-nums }
