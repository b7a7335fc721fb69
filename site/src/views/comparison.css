.ends { display: flex; flex-wrap: wrap; justify-content: space-between; gap: 0.4rem 1rem; }
.ends p { display: flex; align-items: center; gap: 0.5rem; }

.way { display: grid; gap: 0.5rem; }
.taken { --way: var(--taken); }
.shortest { --way: var(--shortest); }
header { display: flex; flex-wrap: wrap; align-items: center; gap: 0 0.7rem; }
.cost { margin-left: auto; }
h3 { margin: 0; color: var(--way); font-size: 1rem; }
.cost b { color: var(--way); font: 700 1.7rem var(--font-display); }
.bar { height: 0.7rem; min-width: 3px; border-radius: 0.2rem; background: var(--way); }

.runs { display: flex; flex-wrap: wrap; align-items: baseline; gap: 0.4rem 0.6rem; margin: 0; padding: 0; list-style: none; }
.runs li { margin: 0; white-space: nowrap; }

@media screen {
  .runs { max-height: 9rem; overflow-y: auto; }
}

@media (prefers-reduced-motion: no-preference) {
  .bar { transition: width 0.2s; }
}
