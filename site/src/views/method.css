.method { padding-top: 0.5rem; break-inside: avoid; }
dl { display: grid; grid-template-columns: repeat(auto-fit, minmax(13rem, 1fr)); gap: 1rem 2rem; margin: 0.6rem 0 0; }
dt { color: var(--foreground); font-weight: 600; }
dd { margin: 0; color: var(--muted-foreground); font-size: 0.87rem; }
