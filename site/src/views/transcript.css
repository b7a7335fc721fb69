.transcript { flex-basis: 46rem; --background: var(--card); }
header { display: flex; flex-wrap: wrap; align-items: center; justify-content: space-between; gap: 0.5rem; }
.words { white-space: normal; }
