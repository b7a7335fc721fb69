.between, .cursor { position: absolute; top: 0; bottom: 1.6rem; }
.between { top: 0.75rem; background: color-mix(in srgb, var(--taken) 8%, transparent); pointer-events: none; }
.grip { display: contents; }
.cursor, .flag { width: 1.5rem; translate: -50%; cursor: ew-resize; touch-action: none; }
.cursor::before { content: ""; position: absolute; inset: 1.5rem auto 0 50%; border-left: 1px dashed var(--taken); }

/* The line keeps its exact time, and the flag stops short of either edge so that it's whole. */
.flag { position: absolute; top: 0; left: clamp(0.75rem, var(--at), 100% - 0.75rem); }
.out-of-view { visibility: hidden; }
