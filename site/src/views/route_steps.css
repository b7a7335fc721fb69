.route-steps { display: flex; flex-wrap: wrap; gap: 0.4rem 1.1rem; margin: 0; padding: 0; list-style: none; }
li { margin: 0; }
kbd { color: var(--shortest); }
span { overflow-wrap: anywhere; }
.page-name { padding: 0.05rem 0.45rem; border-radius: 0.3rem; background: color-mix(in srgb, var(--taken) 12%, transparent); color: var(--foreground); font-size: 0.8rem; font-weight: 600; overflow-wrap: anywhere; }
