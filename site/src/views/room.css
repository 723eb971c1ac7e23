.room {
  display: grid;
  border-radius: 50%;
  background: radial-gradient(closest-side, #e08a5c 84%, #6b3a6b 91%, #2a1c45 97%, transparent);
  user-select: none;
}

.room > :global(svg) { grid-area: 1 / 1; width: 100%; height: auto }

/* With a layer of its own, the floor can turn without the city being painted again. */
.floor { will-change: transform }

.wall { fill: none; stroke: var(--brass); stroke-width: 11 }
.windows { fill: none; stroke: #1d1738; stroke-width: 6; stroke-dasharray: 9 1 }

/* It's over the city, so that a bare ring's beats can be seen. */
.closed {
  grid-area: 1 / 1;
  place-self: end center;
  padding: 0.15em 0.75em;
  border: 1px solid var(--brass);
  border-radius: 10px;
  background: var(--night);
  font-size: clamp(0.75rem, 3.2vw, 1em);
  line-height: 1.2;
  text-align: center;
  text-wrap: balance;
  pointer-events: none;
  z-index: 1;
}

.spoon { pointer-events: none }
.hub { fill: #1f1226; stroke: var(--brass); stroke-width: 2.5 }
.sunburst { fill: none; stroke: var(--brass); stroke-width: 18; stroke-dasharray: 1 9; opacity: 0.6 }

.legend { margin: 0; text-align: center }
.legend svg { display: inline; width: 1.5rem; height: 1.5rem; margin-right: 0.4rem; vertical-align: middle }

/* Here the room runs off the first screen, so the legend goes above it. */
@media (width < 58rem) and (aspect-ratio > 2 / 3) and (height < 48rem) {
  .legend { order: -1 }
}
