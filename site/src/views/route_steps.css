.route-steps { display: flex; flex-wrap: wrap; gap: 0.4rem 1.1rem; margin: 0; padding: 0; list-style: none; }
li { margin: 0; }
kbd { color: var(--shortest); }
