/* With the rings painted apart, a frame takes the main thread about half as long. */
.ring { will-change: opacity }

.carpet { fill: none; stroke: #63203a; stroke-width: 27; transition: stroke 0.4s }
.rail { fill: none; stroke: var(--brass); stroke-width: 0.5 }
.rug { fill: #fff6e059; stroke: #fff6e0b3; stroke-width: 3; stroke-linejoin: round }
.rug.first { fill: #f0bf62; stroke: #fff6e0; stroke-width: 7 }
.chairs { fill: none; stroke: #22101b; stroke-width: 15; stroke-linecap: round }
.chime { fill: #ffe2a066; stroke: #fff0c4; stroke-width: 6; pointer-events: none }

.revealed .carpet { stroke: color-mix(in srgb, var(--layer) 55%, var(--night)) }
.revealed .rail { stroke: var(--layer) }

/* The tables stand still, and the chimes go round them. */
@media (prefers-reduced-motion: reduce) {
  .turntable { transform: rotate(0deg) }
}
