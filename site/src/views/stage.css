.stage {
  --stage: light-dark(white, #141b31);
  --new-speech: #b9c5e8;
  --old-speech: #ffbe55;
  --gutter: 7.5rem;

  display: grid;
  grid-template-columns: minmax(0, 1fr);
  gap: 0.6rem;
  padding: 0.9rem 1.1rem;
  border-radius: 1rem;
  background: var(--stage);
  color: var(--foreground);
  scroll-margin: 1rem;
}

header { display: flex; flex-wrap: wrap; align-items: center; gap: 0.5rem 1rem; }
h2 { margin-right: auto; }
.stage :global(button), .segmented { background: color-mix(in srgb, var(--taken) 9%, transparent); }
.segmented button { background: none; }
.stage :global(button:enabled:hover), .segmented [aria-pressed="true"] { background: color-mix(in srgb, var(--taken) 20%, transparent); }
.zoom { display: flex; gap: 0.3rem; }

@media (width < 42rem) {
  .stage { --gutter: 4rem; padding-inline: 0.6rem; }
}
