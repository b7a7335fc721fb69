.by-page { --background: var(--card); }
