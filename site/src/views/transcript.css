.transcript { flex-basis: 46rem; grid-template-rows: auto minmax(0, 1fr); --background: var(--card); }
header { display: flex; flex-wrap: wrap; align-items: center; justify-content: space-between; gap: 0.5rem; }
.words { white-space: normal; }

/* The rows make the panel no taller than this, but they fill it if its neighbor makes it taller. */
.lines { max-height: 33rem; min-height: 100%; }

/* Tight cells leave the room to the speech. In a narrower window, the rows are cards. */
@media (width >= 48rem) {
  .lines :global(:is(th, td)) { padding-inline: 0.45rem; }
}
