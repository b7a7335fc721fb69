span { overflow-wrap: anywhere; }
.page-name { padding: 0.05rem 0.45rem; border-radius: 0.3rem; background: color-mix(in srgb, var(--taken) 12%, transparent); color: var(--foreground); font-size: 0.8rem; font-weight: 600; overflow-wrap: anywhere; }
