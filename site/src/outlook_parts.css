.coming-up { --gap: .75rem }
.milestone { padding-inline-start: .75rem; border-inline-start: 2px solid var(--border) }
.milestone h3 { margin-bottom: .25rem; font-size: .8125rem }
.effects { display: grid; gap: .375rem; margin: 0; padding: 0; list-style: none; font-size: .875rem; overflow-wrap: anywhere }
.effects li { margin: 0 }
.effects small { display: block; color: var(--muted-foreground) }
.risk { padding: .5rem .75rem; font-size: .875rem; border-inline-start: 3px solid var(--warning); border-radius: var(--radius); background: color-mix(in srgb, var(--warning) 12%, var(--card)) }
.due { --gap: .75rem; --edge: var(--primary) }
section.due { padding-bottom: 1rem }
.due .risk { max-width: none; margin: .5rem 0 0 }
