.finding-lane { position: relative; }
.ribbon { position: absolute; top: 0; height: 31%; min-width: 3px; container-type: inline-size; overflow: hidden; border-radius: 0.25rem; background: color-mix(in srgb, var(--mark) 20%, transparent); box-shadow: inset 0 -2px var(--mark); color: var(--mark); }
.ribbon.mark-sudden_return { top: 34.5%; }
.ribbon.mark-repeat { top: 69%; }
.ribbon p { display: flex; align-items: center; gap: 0.3rem; height: 100%; padding-left: 0.4rem; font-size: 0.75rem; font-weight: 600; white-space: nowrap; }
@container (width < 1.3rem) {
  .ribbon p { display: none; }
}
@container (width < 4rem) {
  .ribbon :global(span) { display: none; }
}
@container (width < 8.5rem) {
  .mark-repeat :global(span), .mark-sudden_return :global(span) { display: none; }
}

.line { fill: none; stroke: var(--mark); stroke-width: 3; }

.failed-exit { position: absolute; translate: -50% -100%; padding-bottom: 1.2rem; background: linear-gradient(var(--trap), var(--trap)) bottom / 1px 1.2rem no-repeat; color: var(--trap); font-size: 0.7rem; font-weight: 700; }
.failed-exit.hangs { translate: -50%; padding-block: 1.2rem 0; background-position: top; }

@media (width < 60rem) {
  .failed-exit { font-size: 0; }
  .failed-exit::before { content: "×"; font-size: 0.8rem; }
}
