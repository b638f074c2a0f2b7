@import "stet/look";
@palette { color: #e8a94f; gray: cool }

:root { --font-size: 14px; --font-heading: "Iowan Old Style", Palatino, Georgia, serif; }
html, body { height: 100%; overflow: hidden; background: #05080d; }

canvas {
  position: fixed;
  inset: 0;
  width: 100%;
  height: 100%;
  cursor: crosshair;
  touch-action: none;
}

.no-gpu { position: fixed; inset: 45% 0 auto; text-align: center; pointer-events: none; }

footer { position: fixed; inset: auto 0.5rem 0.75rem; pointer-events: none; }
.hint { margin: 0 0 0.4rem; color: #c5d6df; font-size: 13px; text-align: center; text-shadow: 0 0 6px black, 0 1px 2px black; }
.hint:has(+ .hint) { margin: 0; }

.controls {
  pointer-events: auto;
  display: flex;
  flex-wrap: wrap;
  gap: 0.5rem 1.25rem;
  align-items: center;
  justify-content: center;
  width: fit-content;
  margin-inline: auto;
  padding: 0.5rem 0.75rem;
  border: 1px solid rgb(255 255 255 / 10%);
  border-radius: 14px;
  background: rgb(6 12 20 / 78%);
}

.history { display: flex; flex-basis: 100%; align-items: center; contain: inline-size; }
.timeline { display: flex; flex: 1; gap: 0.6rem; align-items: center; padding-left: 0.4rem; font-size: 12px; }
.timeline label { font-size: inherit; }
.far-end { min-width: 3.4rem; color: #b5aa9b; font-variant-numeric: tabular-nums; }
.track { position: relative; display: flex; flex: 1; }
.track input { width: 100%; min-width: 0; margin: 0; }

/* The thumb's middle stops half its width from each end. */
.marks { position: absolute; inset: 0 8px auto; pointer-events: none; }
.marks span { position: absolute; width: 2px; height: 6px; margin-left: -1px; border-radius: 1px; background: #8fd3f7; }

.past-frame { position: fixed; inset: 0; box-shadow: inset 0 0 0 2px #e8a94f, inset 0 0 36px rgb(232 169 79 / 35%); pointer-events: none; }

/* Most jumps are over before this has faded in. */
.working {
  position: fixed;
  inset: 35% 0 auto;
  width: fit-content;
  margin: auto;
  padding: 0.5rem 1rem;
  border-radius: 14px;
  background: rgb(6 12 20 / 78%);
  pointer-events: none;
  animation: appear 0.1s 0.25s backwards;
}

@keyframes appear { from { opacity: 0; } }

.extras { display: flex; align-items: center; }
.leak-controls { display: flex; gap: 0.75rem; align-items: center; }
.leak-controls label { gap: 0; width: 13.5rem; font-size: 12px; white-space: nowrap; }

.plaque {
  position: fixed;
  inset: 0 0 auto;
  display: flex;
  flex-wrap: wrap;
  gap: 0.25rem 1rem;
  align-items: center;
  justify-content: space-between;
  padding: 0.5rem 1.1rem 0.9rem;
  color: #f3e3c8;
  background: linear-gradient(rgb(0 0 0 / 65%), transparent);
  font-variant-numeric: tabular-nums;
  text-shadow: 0 0 4px black;
  pointer-events: none;
}

.plaque > div { display: flex; flex-wrap: wrap; gap: 0 1rem; align-items: baseline; }
.plaque :is(h1, p, dl, dd) { margin: 0; }
.plaque h1 { font-size: 1.5rem; font-style: italic; font-weight: 400; }
.plaque dl { display: flex; gap: 0; }
.plaque dl > div { display: block; min-width: 5.5rem; text-align: right; }
.plaque dt { color: #b5aa9b; font-size: 11px; }
.plaque dl > :nth-child(1) dd { color: #f2bb6d; }
.plaque dl > :nth-child(2) dd { color: #8fd3f7; }
.plaque dl > :nth-child(3) dd { color: #8fb0bd; }

.toasts { --toasts-inset: 3.75rem 1rem auto auto; }
.toast button:first-of-type { display: none; }

@media (max-width: 1100px) {
  .controls { gap: 0.3rem 0.5rem; padding: 0.4rem; }
  .controls .segmented svg { display: none; }
  .controls .segmented button { padding-inline: 0.5rem; }
}

/* Here the last buttons need a row anyway, so the timeline shares it. */
@media (701px <= width <= 830px) {
  .history { flex: 1 1 60%; order: 1; }
  .extras { order: 2; }
}

@media (max-width: 600px) {
  footer { bottom: 0.25rem; }
  .controls { row-gap: 0.2rem; padding: 0.3rem; }
  .history svg { display: none; }
  .history button { padding-inline: 0.4rem; }
  .plaque > div { column-gap: 0.5rem; font-size: 12px; }
  .plaque h1 { font-size: 1.25rem; }
  .plaque dl { flex-basis: 100%; justify-content: space-between; font-size: 12px; }
  .plaque dl > div { min-width: 0; flex: 1; text-align: left; }
  .toasts { --toasts-inset: 5rem 1rem auto auto; }
}
