@import "stet/look";

@palette { color: #27407a; gray: cool }

:root {
  --font-size: 15px;
  --font-display: "Iowan Old Style", "Palatino Linotype", Cambria, "Liberation Serif", serif;
}

html, body { background: light-dark(#f7f3ea, #12141b); }

/* Each of these colors means one thing, wherever it's used. */
.page {
  --taken: light-dark(#27407a, #e9edf8);
  --shortest: light-dark(#0a7553, #5fe3b0);
  --repeat: light-dark(#a35f00, #ffbe55);
  --loop: light-dark(#6b46c8, #b9a2ff);
  --trap: light-dark(#c22a3c, #ff7d88);
  --return: light-dark(#0b6ba8, #6cc6ff);

  max-width: 88rem;
  margin-inline: auto;
  padding: 0 clamp(0.75rem, 2.5vw, 2rem) 3rem;
}

.mark-repeat { --mark: var(--repeat); }
.mark-focus_loop { --mark: var(--loop); }
.mark-trap { --mark: var(--trap); }
.mark-sudden_return { --mark: var(--return); }

main { display: grid; grid-template-columns: minmax(0, 1fr); gap: 1.25rem; padding-top: 1.25rem; }

h2 { margin: 0; font: 700 1.3rem var(--font-display); }

.pair { display: flex; flex-wrap: wrap; gap: 1.25rem; }
.pair > * { flex: 1 1 26rem; min-width: 0; }
.panel { display: grid; align-content: start; grid-template-columns: minmax(0, 1fr); gap: 0.9rem; padding: 1.1rem; border: 1px solid var(--border); border-radius: 1rem; background: var(--card); }
.panel p, .stage p { margin-block: 0; }
.note { color: var(--muted-foreground); font-size: 0.8rem; }
.flag { display: grid; place-content: center; flex: none; width: 1.5rem; height: 1.5rem; border-radius: 50%; background: var(--taken); color: var(--background); font-size: 0.8rem; }
kbd { display: inline-block; min-width: 1.6rem; padding: 0.05rem 0.4rem; border: 1px solid; border-bottom-width: 2px; border-radius: 0.3rem; background: none; color: var(--taken); font: 600 0.85rem / 1.4 var(--font-sans); text-align: center; }

/* A drawing is stretched over its lane, and its lines keep their width. */
.drawing { position: absolute; inset: 0; width: 100%; height: 100%; overflow: visible; }
.drawing path { vector-effect: non-scaling-stroke; stroke-linejoin: round; }

@media print {
  .screen-only { display: none !important; }
  html, body { background: none; }
  .stage, .comparison, .planner { break-inside: avoid; }
  .page { print-color-adjust: exact; }
}
