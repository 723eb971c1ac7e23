.layers { display: grid; grid-template-columns: repeat(5, minmax(0, 1fr)); gap: 0.25rem }

.layers button {
  display: grid;
  justify-content: stretch;
  justify-items: center;
  gap: 0;
  padding: 0.45rem 0;
  border-radius: 10px;
  background: var(--night);
  font-size: clamp(0.7rem, 3.2vw, 0.875rem);
  font-variant-numeric: tabular-nums;
  white-space: nowrap;
}

.layers button:is(:hover, [aria-pressed="true"]) { background: color-mix(in srgb, var(--layer) 18%, var(--night)) }
.layers [aria-pressed="true"] { box-shadow: inset 0 0 0 2px var(--layer) }
b { color: var(--layer); font-weight: 600 }
small { color: var(--quiet); font-size: 0.82em }

/* There's room for the longest chapter, so that the tables below don't move as it changes. */
.story { min-height: 3lh }

@media (width < 28rem) {
  .story { min-height: 4lh }
}

/* Five columns don't fit, so each layer has a row. */
@media (width < 24rem) {
  .layers { grid-template-columns: minmax(0, 1fr) }
  .layers button { grid-template-columns: 4fr 5fr 6fr 6fr; justify-items: end; align-items: baseline; padding: 0.5rem; font-size: 0.8rem }
  .layers b { justify-self: start }
}
