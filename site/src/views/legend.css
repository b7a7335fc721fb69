.legend { display: flex; flex-wrap: wrap; gap: 0.2rem 1.1rem; }
.swatch { display: flex; align-items: center; gap: 0.4rem; }
.swatch::before { content: ""; width: 1rem; height: 3px; }
.way::before { background: var(--taken); }
.new-page::before { width: 1.4rem; height: 9px; border-right: 9px solid var(--taken); background: repeating-linear-gradient(90deg, var(--taken) 0 4px, transparent 0 7px) center / 100% 2px no-repeat; }
.short-way::before { background: var(--shortest); }
.first-time::before { height: 0.7rem; background: var(--new-speech); }
.again::before { height: 0.7rem; background: var(--old-speech); }
.hint { margin-left: auto; }
