.changeover { display: flex; flex-direction: column }
.shown { border-color: var(--tint); box-shadow: 0 0 0 1px var(--tint) }
header { display: flex; align-items: center; gap: 0.5rem }
header button { margin-left: auto }
p { margin: 0.3rem 0; font-size: 0.82rem }
.shortfall { color: var(--caution); font-weight: 600 }

svg { display: block; width: 100%; max-height: 16rem; margin-block: 0.5rem }
text { fill: var(--muted-foreground); font-size: 10px; text-anchor: middle }
.caption { text-anchor: start }
.level { fill: var(--foreground); paint-order: stroke; stroke: var(--card); stroke-width: 3px }
.axis { stroke: var(--border) }
polyline { fill: none; stroke: var(--tint); stroke-width: 2 }
circle, .new { fill: var(--tint) }
.old { fill: light-dark(#d3cfc2, #56534a) }
.unbrewed { fill: none; stroke: var(--caution); stroke-dasharray: 3 3 }

dl {
  display: grid;
  grid-template-columns: minmax(0, 1fr) auto;
  align-items: baseline;
  gap: 0 0.5rem;
  margin: 0 0 0.5rem;
}

dt { margin: 0; color: var(--muted-foreground); font-weight: 400; overflow-wrap: anywhere }
dd { margin: 0; font-variant-numeric: tabular-nums; text-align: right }
.headline { font: 700 1.3rem var(--font-heading) }
.use { width: 100%; margin-top: auto }
