.summary { display: flex; flex-wrap: wrap; align-items: end; gap: 1rem 2.5rem; }
hgroup { flex: 1 1 24rem; min-width: 0; }
.session-title { color: var(--muted-foreground); overflow-wrap: anywhere; }
h1 { font: 400 clamp(1.6rem, 2.6vw, 2.2rem) / 1.15 var(--font-display); }
h1 :global(b) { white-space: nowrap; }

.figures { flex: 1 1 38rem; display: grid; grid-template-columns: repeat(4, auto); gap: 1rem; margin: 0; }
.figures > div { border-left: 3px solid var(--mark, var(--border)); padding-left: 0.7rem; }
dt { color: var(--foreground); font-size: 0.85rem; }
dd { margin: 0; }
.value { font: 700 1.6rem / 1.25 var(--font-display); white-space: nowrap; }
.alert { flex-basis: 100%; min-width: 0; margin: 0; overflow-wrap: anywhere; }

@media (width < 42rem) {
  .figures { grid-template-columns: 1fr 1fr; }
}
