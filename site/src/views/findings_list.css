.findings { margin: 0; padding: 0; list-style: none; }
li { margin: 0; }
.finding { display: grid; grid-template-columns: 1fr auto; gap: 0 1rem; width: 100%; padding: 0.4rem 0.6rem; border-radius: 0.5rem; text-align: start; white-space: normal; outline-offset: -2px; break-inside: avoid; }
.finding:hover, .finding[aria-current="true"] { background: color-mix(in srgb, var(--mark) 9%, transparent); }
.name { display: flex; flex-wrap: wrap; align-items: center; gap: 0.4rem; color: var(--mark); font-weight: 700; }
.cost { font-weight: 600; }
.evidence { grid-column: 1 / -1; color: var(--muted-foreground); font-size: 0.87rem; overflow-wrap: anywhere; }

@media screen and (width >= 60rem) {
  .findings { max-height: 21rem; overflow-y: auto; }
}
