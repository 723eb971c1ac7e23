.bar-picker { display: flex; flex-wrap: wrap; gap: 0.4rem 2rem; color: var(--quiet); font-size: 0.85rem }
.bar-picker > div { display: grid; grid-template-columns: repeat(var(--choices), 1fr); flex: var(--choices) 1 auto; gap: 0.25rem }
.beat-counts { --choices: 6 }
.table-counts { --choices: 3 }
span { grid-column: 1 / -1 }
button { min-width: 1.75rem; padding-inline: 0 }
