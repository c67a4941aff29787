.chart { width: 100%; height: auto; overflow: visible }
polygon { fill: var(--water); opacity: .16 }
polyline { fill: none; stroke: var(--water); stroke-width: 2; stroke-linejoin: round }
circle { fill: var(--water); stroke: transparent; stroke-width: 10 }
.mark { stroke: var(--muted-foreground); stroke-dasharray: 4 4 }
.axis { stroke: var(--border) }
text { font-size: 12px; font-variant-numeric: tabular-nums; fill: var(--muted-foreground) }

/* The drawing shrinks to fit a phone, so its labels have to grow. */
@media (max-width: 36rem) {
  .chart { padding-inline-start: 1.25rem }
  text { font-size: 22px }
  polyline { stroke-width: 4 }
}
