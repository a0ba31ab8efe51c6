.refusal {
  justify-items: center;
  max-width: 34rem;
  margin: clamp(0.5rem, 30dvh - 6rem, 8rem) auto 0;
  padding: clamp(1rem, 5dvh, 2.5rem) 1.25rem;
  text-align: center;
}

.refusal > :global(svg) { width: 2.25rem; height: 2.25rem; color: var(--soft-ink); stroke-width: 1.5 }
h2 { font-size: 1.6rem; text-wrap: balance }
p { color: var(--soft-ink); text-wrap: balance }
.row { justify-content: center; margin-top: 0.5rem }
