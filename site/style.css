@import "stet/look";

@palette { color: #e2b25e; gray: warm }

:root {
  --font-heading: "Didot", "Bodoni MT", "Playfair Display", Georgia, "Liberation Serif", serif;
  --radius: 10px;
  --night: #141029;
  --panel: #1e1838;
  --line: #3b3259;
  --brass: #d9ab5f;
  --linen: #f7ecd7;
  --quiet: #b5abc9;

  background: var(--night);
  scrollbar-color: var(--line) var(--night);
  scrollbar-gutter: stable;
}

[data-layer="amber"] { --layer: #ffbe55 }
[data-layer="rose"] { --layer: #ff86a3 }
[data-layer="violet"] { --layer: #bd9bff }
[data-layer="sky"] { --layer: #6cc4ff }
[data-layer="jade"] { --layer: #5fdca9 }

body { background: var(--night); color: var(--linen) }

.restaurant {
  display: grid;
  grid-template: "stage header" auto "stage controls" 1fr / minmax(0, calc(100dvh - 1.5rem)) 30rem;
  justify-content: center;
  gap: 0 2rem;
  min-height: 100dvh;
  padding: 0 2rem 0 1rem;
  background: none;
  color: inherit;
}

.restaurant > header { grid-area: header; padding: 1.75rem 0 1rem }
h1 { margin: 0; font-size: clamp(1.6rem, 7.4vw, 2.35rem); font-weight: 400; line-height: 1.15 }
h1 em { color: var(--brass) }
h1 + p { margin-top: 0.25rem; text-wrap: balance; color: var(--quiet) }

.stage { grid-area: stage; position: sticky; top: 0; display: grid; align-content: center; height: 100dvh; padding: 0.75rem }

.controls { grid-area: controls; display: flex; flex-direction: column; gap: 1rem; padding-bottom: 1.5rem }
.transport { display: flex; flex-wrap: wrap; align-items: center; justify-content: space-between; gap: 0.75rem }
.play { min-width: 11.25rem; height: 2.9rem; border-radius: 2rem; background: var(--brass); color: var(--night); font-size: 1rem; font-weight: 600 }
.play:hover { background: #ecc27c }
.speedometer { flex-basis: 100%; margin: 0; color: var(--quiet); font-variant-numeric: tabular-nums }
.reveal-switch { align-items: center; font-size: 1rem; cursor: pointer }

.panel { display: grid; gap: 0.65rem; padding: 0.8rem 1rem 1rem; border: 1px solid var(--line); border-radius: 16px; background: var(--panel) }
.panel > header { display: flex; align-items: center; justify-content: space-between }
.panel :is(h2, p) { margin: 0 }
h2 { font-size: 1.25rem; font-weight: 400 }
.hint { color: var(--quiet); font-size: 0.8rem }

.panel button:not(.plain, .ghost) { background: var(--night); color: var(--linen) }
.panel button:not(.plain, .ghost):hover { background: var(--line) }
.panel button:not(.plain, .ghost)[aria-pressed="true"] { box-shadow: inset 0 0 0 1px var(--brass); background: var(--line) }

.takeaway { display: flex; flex-wrap: wrap; justify-content: center; gap: 0.25rem }

dialog, .toast { border: 1px solid var(--line); background: var(--panel); color: var(--linen) }
dialog p { color: inherit }
dialog button { background: var(--line) }

/* notices.stet places each one. It fades in where it is, since it may have no room to slide. */
.toasts { --toasts-inset: auto 0 0 auto }
.toast { position: fixed; inset: auto 1rem 1rem auto; width: inherit; margin: 0; animation-name: fade-in }
@keyframes fade-in { from { opacity: 0.4 } }

@media (width < 58rem) {
  .restaurant { grid-template: "header" auto "stage" auto "controls" 1fr / minmax(0, 36rem); padding: 0 1rem }
  .restaurant > header { padding: 1.25rem 0 0.5rem; text-align: center }
  .transport { justify-content: space-around }
  .speedometer { min-height: 2lh; align-content: center; text-align: center }
  .stage { position: static; height: auto; margin: 0 -0.75rem 0.75rem; padding: 0 }
}

@media (width < 24rem) {
  .panel { padding-inline: 0.65rem }
}
