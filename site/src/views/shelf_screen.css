.shelf { max-width: 44rem; margin: auto }

header { margin: 0.5rem 0 1rem }
h2 { font-size: clamp(1.8rem, 5vw, 2.4rem) }
header p, .length, .cast, .given { color: var(--soft-ink) }

.bare {
  margin-bottom: 1rem;
  padding: 3rem 1.5rem;
  border: 1px dashed #b7a78d;
  border-radius: 0.5rem;
  color: var(--soft-ink);
  font-size: 1.05rem;
  text-align: center;
}

ol { margin: 0; padding: 0; outline: none; list-style: none }

.entry {
  display: flex;
  align-items: center;
  margin: 0 0 0.75rem;
  padding-right: 1rem;
  border-radius: 0.5rem;
  background: var(--sheet);
  box-shadow: 0 0 0 1px var(--rule);
}

.entry:has(.open:hover) { box-shadow: 0 0 0 1px var(--soft-ink) }

.open {
  display: flex;
  flex: 1;
  align-items: center;
  justify-content: start;
  gap: 1rem;
  min-width: 0;
  padding: 0.25rem 0.75rem;
  border: 0;
  border-radius: 0.5rem;
  background: none;
}

.floating { flex: none; width: 6rem }
.about { display: grid; gap: 0.1rem }
b { font: 700 1.25rem var(--font-heading) }

@media (max-width: 30rem) {
  .entry { padding-right: 0.5rem }
  .open { gap: 0.5rem; padding: 0.5rem 0.25rem }
  .floating { width: 5.5rem }
  b { font-size: 1.1rem }
  .remove { width: 2.5rem; height: 2.5rem; padding: 0 }
  .remove span { display: none }
}

/* There's no room for the words beside the picture, so they go under it. */
@media (width < 20rem) {
  .entry { align-items: start }
  .open { flex-direction: column; align-items: start; gap: 0; padding-left: 0.75rem }
  .remove { margin-top: 0.5rem }
}
