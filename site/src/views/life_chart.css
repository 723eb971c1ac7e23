figure { display: grid; gap: 0.25rem; margin: 0 }
figcaption { margin: 0; text-align: center }
svg { width: 100%; height: auto }
text { fill: var(--quiet); font-size: 14px; text-anchor: middle }

.hits { stroke-width: 0.8 }
.hits.strong { stroke: var(--linen) }
.hits.medium { stroke: #c2935a }
.hits.soft { stroke: #b5456b }
.axis { stroke: var(--line) }

.marker { fill: var(--layer); stroke: var(--layer); stroke-width: 3 }
.marker.silent { fill: var(--panel); stroke-width: 1.5 }

/* The labels would shrink with the chart. At the narrowest, only the last has room for its unit. */
@media (width < 34rem) {
  text { font-size: 19px }
}

@media (width < 24rem) {
  text { font-size: 26px }
  text:not(:last-of-type) .unit { display: none }
}
