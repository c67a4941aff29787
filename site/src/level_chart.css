.chart { width: 100%; min-width: 32rem; height: auto }
polygon { fill: var(--water); opacity: .16 }
polyline { fill: none; stroke: var(--water); stroke-width: 2; stroke-linejoin: round }
circle { fill: var(--water); stroke: transparent; stroke-width: 10 }
.mark { stroke: var(--muted-foreground); stroke-dasharray: 4 4 }
.axis { stroke: var(--border) }
text { font-size: 12px; font-variant-numeric: tabular-nums; fill: var(--muted-foreground) }
