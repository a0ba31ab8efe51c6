.diagram {
  display: grid;
  gap: 2rem;
  max-width: 70rem;
  margin: auto;
  padding: clamp(1rem, 3.5vw, 2.5rem);
  border-radius: 0.5rem;
  background: var(--sheet);
  box-shadow: 0 0 0 1px var(--rule);
  print-color-adjust: exact;
}

header, .stages {
  display: grid;
  grid-template-columns: repeat(auto-fit, minmax(min(17rem, 100%), 1fr));
  gap: 2rem;
}

header { align-items: center }
header p { color: var(--soft-ink); font-size: 1.05rem }
h2 { font-size: 2.8rem }
figure { justify-self: center; max-width: 26rem }

ul, ol { display: grid; gap: 0.35rem; margin: 0; padding: 0; list-style: none }
li { display: flex; align-items: center; gap: 0.6rem; margin: 0; text-wrap: balance }

.supplies { gap: 0.9rem; font-weight: 700 }

.supplies li::before {
  content: "";
  width: 1.8rem;
  height: 1.8rem;
  margin-right: 0.3rem;
  background: var(--paper);
  box-shadow: 2px 2px var(--sheet), 4px 4px var(--paper);
}

section { padding-top: 0.75rem; border-top: 1px solid var(--rule); break-inside: avoid }
h3 { font-size: 1.25rem }
.progress { max-width: 18rem; margin: auto }

.tag {
  flex: none;
  width: 1.6rem;
  border-radius: 3px;
  background: var(--paper);
  color: white;
  font-weight: 700;
  text-align: center;
}

@media (forced-colors: active) {
  .supplies li::before, .tag { forced-color-adjust: none; outline: 1px solid CanvasText }
  .supplies li::before { box-shadow: none }

  .tag {
    width: 2.2rem;
    background-image: linear-gradient(90deg, transparent 0.4rem, Canvas 0 1.8rem, transparent 0);
    color: CanvasText;
  }
}

@media print {
  .diagram { padding: 0; background: none; box-shadow: none }
  .row { display: none }
  .stages { grid-template-columns: repeat(3, 1fr); gap: 1rem; font-size: 0.75rem }
}
