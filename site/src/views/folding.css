.folds {
  display: grid;
  grid-template-columns: repeat(auto-fit, minmax(6.5rem, 1fr));
  gap: 1.5rem;
  margin: 0.75rem 0 0;
  padding: 0;
  list-style: none;
}

li { margin: 0; font-size: 0.85rem }
svg { display: block; width: 100%; max-width: 9.5rem; margin-bottom: 0.4rem }

path { fill: none; stroke: var(--foreground); stroke-width: 0.8; stroke-linejoin: round }
.front { fill: color-mix(in srgb, var(--first) 80%, white) }
.back { fill: white }
.crease { opacity: 0.3 }
.valley { stroke-dasharray: 3 2 }
.mountain { stroke-dasharray: 4 1.5 0.8 1.5 }
