.gauge { --gap: .75rem }
.level { font-size: 2.25rem; font-weight: 650; line-height: 1.1; letter-spacing: -.02em; font-variant-numeric: tabular-nums; color: var(--primary-text) }
.staff { margin: 0; padding: 0; list-style: none; font-size: .875rem; font-variant-numeric: tabular-nums; border: 1px solid var(--border); border-radius: var(--radius); overflow: hidden }
.staff:empty { display: none }

/* The stripes down the side are the graduations of a staff gauge. */
.staff li { display: flex; flex-wrap: wrap; gap: 0 .5rem; align-items: baseline; margin: 0; padding: .5rem .75rem .5rem 1.25rem; background: repeating-linear-gradient(transparent 0 5px, var(--muted-foreground) 5px 6px) left / .5rem 100% no-repeat }
.staff small { margin-inline-start: auto; color: var(--muted-foreground) }
.staff .submerged { background-color: color-mix(in srgb, var(--water) 18%, transparent) }
.staff :nth-child(1 of .submerged) { border-top: 3px solid var(--water) }
.staff li:last-child:not(.submerged) { border-bottom: .5rem solid var(--water) }
.entry { display: grid; grid-template-columns: minmax(0, 1fr) auto; gap: .5rem }
