.tray { display: grid; grid-template-columns: repeat(7, auto); padding: 0.2rem; border-radius: 12px; background: var(--night) }

section { container-type: inline-size }

/* The gaps come out of the panel's padding, so each table still has at least an eighth of a row. */
.tables {
  /* A row is at its tallest with six tables. This counts their pictures, numbers and a gap. */
  --tallest-row: calc(0.88 * min(100cqw / 6, 4.5rem) + 2.1rem);

  display: grid;
  align-content: center;
  min-height: calc(var(--rows) * var(--tallest-row) - 0.375rem);
  grid-template-columns: repeat(var(--columns), minmax(0, 1fr));
  gap: 0.375rem;
  margin-inline: calc((1 - var(--columns)) * 0.375rem / 2);

  /* Otherwise the page would scroll to follow a table that a new bar has moved. */
  overflow-anchor: none;
}

.plain {
  display: grid;
  justify-items: center;
  justify-content: stretch;
  gap: 0.15rem;
  color: var(--quiet);
  font-size: clamp(0.6rem, 2.8vw, 0.75rem);
  white-space: nowrap;
  touch-action: manipulation;
}

.tray button { padding: 0.35rem 0.1rem 0.2rem; border-radius: 10px }
.tray svg { width: 2.1rem; height: 2.1rem }
.tray [aria-pressed="true"] { background: var(--line); box-shadow: inset 0 0 0 1px var(--brass); color: var(--linen) }

.tables button { padding: 0 6%; border-radius: 0 }
.tables svg { width: 100%; height: auto; transition: scale 0.12s }
.tables button:hover svg { scale: 1.08 }
.tables b:not(:empty) { margin-left: 0.2em; color: var(--brass); letter-spacing: 0.05em }

.beat {
  display: grid;
  grid-template-columns: repeat(var(--tables-per-beat), minmax(0, 4.5rem));
  justify-content: space-evenly;
  padding: 0.3rem 0 0.1rem;
  border-radius: 10px;
  background: var(--night);
  box-shadow: 0 0 0 1px var(--line);
}

.dishes { display: flex; flex-wrap: wrap; gap: 0.35rem }
.dishes button { flex: 1 1 7.5rem }

@media (width < 30rem) {
  .tray { grid-template-columns: repeat(4, auto) }
  .tray button { font-size: 0.75rem }
}
