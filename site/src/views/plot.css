.plot { display: grid; grid-template-columns: var(--gutter) minmax(0, 1fr); user-select: none; }
.gutter, .lanes { display: grid; grid-template: 4.1rem max(14rem, var(--pages) * 1.5rem) 3.6rem 1.3rem / minmax(0, 1fr); row-gap: 0.35rem; padding-top: 1.8rem; }
.gutter { color: var(--muted-foreground); font-size: 0.75rem; line-height: 1.1; }
.gutter p { align-self: center; margin: 0; padding-inline: 0.4rem; }
.lanes { position: relative; overflow: clip; touch-action: pan-y; cursor: crosshair; }

.map, .ticks { position: relative; }
.band { position: absolute; inset-inline: 0; display: flex; align-items: center; container-type: size; }
.band:nth-child(odd) { background: color-mix(in srgb, var(--taken) 6%, transparent); }
.band span { padding-inline: 0.4rem; overflow: hidden; text-overflow: ellipsis; white-space: nowrap; }
@container (height < 0.7rem) {
  .band span { display: none; }
}
.has-pages .band { border-top: 1px solid color-mix(in srgb, var(--taken) 30%, transparent); }
.has-pages .band span { max-height: 100%; color: var(--foreground); font-weight: 600; white-space: normal; overflow-wrap: anywhere; }

.journey { fill: none; stroke: var(--mark, var(--taken)); stroke-width: 2; }
.page-change { fill: none; stroke: var(--taken); stroke-width: 1.5; stroke-dasharray: 5 4; }
.arrival { stroke: var(--taken); stroke-width: 9; stroke-linecap: square; }
.short-cut, .saved { fill: none; stroke: var(--shortest); stroke-width: 3.5; stroke-linecap: round; }
.saved { stroke-width: 2; stroke-dasharray: 0.1 6; }
.listener { position: absolute; width: 0.7rem; height: 0.7rem; translate: -50% -50%; border-radius: 50%; background: var(--taken); box-shadow: 0 0 0 0.3rem color-mix(in srgb, var(--taken) 30%, transparent); }

.ticks .at-edge { translate: -100%; padding-inline: 0 0.3rem; border-left: 0; border-right: 1px solid; }
.ticks span { position: absolute; padding-left: 0.3rem; border-left: 1px solid; color: var(--muted-foreground); font-size: 0.75rem; }

@media (width < 42rem) {
  .ticks span:nth-child(even) { color: transparent; }
}
