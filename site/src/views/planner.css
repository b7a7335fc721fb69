.pickers { display: grid; grid-template-columns: repeat(2, minmax(0, 1fr)); gap: 0.7rem; }
.answer { display: grid; gap: 0.4rem; align-content: start; min-height: 6.5rem; }
.cost b { color: var(--shortest); font: 700 1.7rem var(--font-display); }
.structure { height: 19rem; border: 1px solid var(--border); border-radius: 0.5rem; }
