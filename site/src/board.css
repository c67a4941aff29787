.board { display: grid; grid-template-columns: repeat(auto-fill, minmax(14rem, 1fr)); gap: .75rem }
.setting { display: flex; flex-direction: column; gap: .5rem; padding: 1rem; overflow-wrap: anywhere }
.setting h2 small { display: block; font-weight: 400; color: var(--muted-foreground) }
.value { font-size: 1.875rem; font-weight: 650; line-height: 1.25; letter-spacing: -.02em; font-variant-numeric: tabular-nums }
.terms, .wording, .waiting { font-size: .8125rem }
.wording { margin-top: .25rem }
.waiting { display: grid; gap: .125rem; margin: auto 0 0; padding: .5rem 0 0; border-top: 1px dashed var(--border); list-style: none; color: var(--muted-foreground) }
.idle { background: var(--muted); box-shadow: none }
.idle .value { font-size: 1rem; font-weight: 500; line-height: 2.3; letter-spacing: 0; color: var(--muted-foreground) }
.in-conflict { outline: 2px solid var(--destructive); outline-offset: -1px }
.in-conflict .value { color: var(--destructive) }
.suspension { color: var(--foreground) }
