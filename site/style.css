@import "stet/look";

@palette { color: #0b5c8a; gray: cool }

:root { --radius: 6px; --deep-water: #0c2638; --water: light-dark(#2b8cc4, #5cb4e6) }

/* The frame */
.shell > header { background: var(--deep-water) }
.shell > header nav a:is(:hover, [aria-current]) { background: #ffffff1a }
.account { height: auto; justify-content: start; padding: .375rem; text-align: start }
.account small { display: block; color: var(--muted-foreground); text-transform: capitalize }
main.flow { max-width: 84rem }
.with-aside { display: grid; grid-template-columns: minmax(0, 1fr) 19rem; gap: 1.5rem; align-items: start }
.card p, .stack > p { margin-block: 0 }
.card h2 { font-size: 1rem }

@media (max-width: 68rem) {
  .with-aside { grid-template-columns: minmax(0, 1fr) }
}

/* Orders */
.order-number { font-weight: 600; font-variant-numeric: tabular-nums; color: var(--primary-text); text-decoration: none }
.order-number:hover { text-decoration: underline }
.wording { white-space: pre-line; overflow-wrap: anywhere }
.order-sheet { border-inline-start: 4px solid var(--primary); --gap: .75rem }
.order-sheet h2 { font-size: 1.5rem }
.order-sheet .wording { max-width: 70ch }
section.order-list { padding: 1rem 1.25rem .5rem; border: 1px solid var(--border); border-inline-start: 4px solid var(--edge, var(--border)); border-radius: var(--radius); background: var(--card) }
.order-list.into_force { --edge: var(--success) }
.order-list.out_of_force { --edge: var(--warning) }
.order-list.out_of_force .order-title b { text-decoration: line-through; color: var(--muted-foreground) }
.order-list > h2 { margin-bottom: .25rem }
.order-list li { flex-wrap: wrap; align-items: start }
.status-change { font-size: .8125rem; white-space: nowrap }
.order-summary { flex: 1 1 16rem; min-width: 0; overflow-wrap: anywhere }
.order-summary small { white-space: normal }
.second-line { display: -webkit-box; -webkit-box-orient: vertical; -webkit-line-clamp: 1; overflow: hidden; color: var(--muted-foreground) }
.conflict { display: grid; grid-template-columns: auto 1fr; gap: .25rem .75rem; align-items: center; padding: .75rem 1rem; border: 1px solid var(--destructive); border-radius: var(--radius); background: color-mix(in srgb, var(--destructive) 8%, var(--card)) }
.conflict > svg { color: var(--destructive) }
.conflict > ul { grid-column: 2; display: flex; flex-wrap: wrap; gap: .25rem 1.5rem; margin: 0; padding: 0; list-style: none }
.forecast { padding: 1rem; border: 2px dashed var(--water); border-radius: var(--radius); background: color-mix(in srgb, var(--water) 7%, transparent) }

/* Briefings */
.briefing { max-width: 58rem; --gap: 1.5rem }
.contents { --gap: 1rem }
.contents > .alert { max-width: none }
.sign-off { border-color: var(--primary); --gap: 1rem }
.shift-banner { --tone: var(--success); display: flex; flex-wrap: wrap; align-items: center; gap: .75rem 1rem; padding: .75rem 1rem; border-inline-start: 4px solid var(--tone) }
.shift-banner.behind { --tone: var(--warning); background: color-mix(in srgb, var(--tone) 8%, var(--card)) }
.shift-banner > svg { width: 1.5rem; height: 1.5rem; color: var(--tone) }
.shift-banner > p { display: grid; flex: 1 1 12rem; max-width: none }
.shift-banner small { color: var(--muted-foreground) }

/* Forms */
.short-form { max-width: 26rem }
form.with-aside { max-width: 62rem }
.preview h4 { margin: 0; font-size: .8125rem }
.side-by-side { display: grid; grid-template-columns: repeat(auto-fit, minmax(var(--least, 6rem), 1fr)); gap: .75rem }
.side-by-side.roomy { --least: 14rem }

/* Signing in */
.porch { display: grid; grid-template-columns: 1fr 1fr; min-height: 100dvh }
.porch > aside { display: grid; align-content: center; gap: 1rem; padding: clamp(1.5rem, 6vw, 5rem); color: white; background: linear-gradient(var(--deep-water) 30%, #0b5c8a) }
.porch > aside svg { width: 3rem; height: 3rem }
.porch > aside strong { font-size: clamp(1.5rem, 3.5vw, 2.5rem); line-height: 1.1 }
.porch > main { width: min(26rem, 100%); margin: auto; padding: 1.5rem }
.signed-out { visibility: hidden }
.sign-in-again { width: 26rem; border: 0; background: none; box-shadow: none }
.sign-in-again[open] { display: grid; gap: 1rem }
.sign-in-again > .row { order: -1 }
.sign-in-again::backdrop { background: var(--background) }

@media (max-width: 48rem) {
  .porch { grid-template: auto 1fr / 1fr }
  .porch > main { margin-block: 0 }
}
