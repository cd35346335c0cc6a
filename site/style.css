@import "stet/look";
@palette { color: #38b6ff; gray: cool }

html, body { margin: 0; height: 100%; overflow: hidden; background: #050b1c; }
main { color: #dce8fa; user-select: none; -webkit-user-select: none; }
canvas { position: fixed; inset: 0; width: 100%; height: 100%; touch-action: none; cursor: crosshair; }

/* The words lie on the beach, and a finger goes straight through them. */
header { position: fixed; top: 1rem; left: 1.25rem; right: 1.25rem; pointer-events: none; text-shadow: 0 1px 8px #020614, 0 0 2px #020614; }
header::before { content: ""; position: absolute; z-index: -1; top: -1rem; left: -1.25rem; width: 36rem; height: 12rem; background: radial-gradient(farthest-side at 0 0, #040a1cc0 35%, transparent); }
header h1 { margin: 0; font: italic 400 1.5rem/1.3 "Iowan Old Style", Palatino, Georgia, serif; color: #f6ecd8; }
header p { margin: 0; font-size: 0.85rem; }
.tally { color: #9fdcff; font-variant-numeric: tabular-nums; }
.hint { opacity: 0.8; }

.controls {
  position: fixed; right: 0.75rem; bottom: 0.75rem;
  display: flex; align-items: center; gap: 2px; padding: 4px;
  border: 1px solid #9fdcff22; border-radius: 2rem; background: #040a1cb0;
}
.controls button { border-radius: 2rem; color: inherit; }
.controls button:is([aria-pressed="true"], [aria-checked="true"]) { color: #fff; background: #38b6ff44; }
.undo { display: flex; }
.lull { display: flex; align-items: center; gap: 0.4rem; padding: 0 0.4rem; font-size: 0.8rem; white-space: nowrap; color: inherit; }
.lull input { width: min(4.5rem, 100vw - 17rem); }

/* The buttons and the slider have to fit across a tablet. On a phone, Undo stands above the rest. */
@media (max-width: 54rem) {
  .controls .wide-only { display: none; }
}
@media (max-width: 28rem) {
  .undo { position: absolute; left: -1px; bottom: calc(100% + 0.4rem); padding: inherit; border: inherit; border-radius: inherit; background: inherit; }
}
@media (max-width: 24rem) {
  .controls { right: 0.4rem; gap: 0; }
  .controls button { width: 2.1rem; padding-inline: 0; }
}

.zoom { position: fixed; right: 0.25rem; bottom: 3.5rem; width: 10rem; }
.zoom button { border-radius: 2rem; color: inherit; background: #040a1cb0; }
