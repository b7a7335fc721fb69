.caption { display: flex; flex-wrap: wrap; align-items: center; justify-content: space-between; gap: 0.5rem 1rem; min-height: 4.2rem; padding: 0.5rem 0.7rem; border-radius: 0.6rem; background: color-mix(in srgb, var(--taken) 6%, transparent); }
.buttons { display: flex; gap: 0.3rem; }
.words { flex: 1 1 18rem; min-width: 0; overflow-wrap: anywhere; }
.spoken { font: 1.25rem / 1.35 var(--font-display); }
kbd { margin-right: 0.3rem; vertical-align: 0.1em; }

@media (width < 42rem) {
  .words { order: 1; flex-basis: 100%; }
}
