.masthead { display: flex; flex-wrap: wrap; align-items: center; gap: 0.5rem; padding-block: 0.7rem; border-bottom: 1px solid var(--border); }
.name { display: flex; align-items: center; gap: 0.5rem; margin: 0 auto 0 0; font: italic 700 1.3rem var(--font-display); }
.segmented { flex-wrap: wrap; max-width: 100%; }
