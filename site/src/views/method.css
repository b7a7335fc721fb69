.method { padding-top: 0.5rem; break-inside: avoid; }
dl { display: block; columns: 20rem; column-gap: 2rem; margin: 0.6rem 0 0; }
dt { color: var(--foreground); font-weight: 600; break-after: avoid; }
dd { margin: 0 0 1rem; color: var(--muted-foreground); font-size: 0.87rem; }
