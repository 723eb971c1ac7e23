.motor { display: flex; flex-wrap: wrap; gap: 0.75rem 1.5rem }
.motor > * { display: grid; align-content: start; flex: 1 1 10rem; gap: 0.4rem; color: var(--quiet); font-size: 0.85rem; font-weight: 400 }
.motor > label { flex-basis: 14rem }
b { color: var(--linen); font-weight: 600 }
.paces { display: grid; grid-template-columns: repeat(3, 1fr); gap: 0.35rem }
