.rulebook { width: 58rem; max-width: calc(100vw - 1.5rem); background: var(--sheet) }

header { display: flex; flex-direction: row; align-items: center; justify-content: space-between }
h2 { font-size: 1.7rem }
h3 { margin-bottom: 0.2rem; font-size: 1.1rem }

.rules { display: grid; grid-template-columns: repeat(auto-fit, minmax(8.5rem, 1fr)); gap: 1.25rem }
.muted { margin-top: 0.75rem }
.example { max-width: 12rem }

.keys {
  display: flex;
  flex-flow: row wrap;
  gap: 0.5rem 1.5rem;
  margin-top: 0.5rem;
}
