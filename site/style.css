@import "stet/look";

@palette { color: #0b5c8a; gray: cool }

:root { --radius: 6px; --deep-water: #0c2638; --water: light-dark(#2b8cc4, #5cb4e6) }

/* The frame */
.shell > header { background: var(--deep-water) }
.account { height: auto; justify-content: start; padding: .375rem; text-align: start }
.account small { display: block; color: var(--muted-foreground); text-transform: capitalize }

/* Forms */
.short-form { max-width: 26rem }
.side-by-side { display: grid; grid-template-columns: repeat(auto-fit, minmax(6rem, 1fr)); gap: .75rem }

/* Signing in */
.porch { display: grid; grid-template-columns: 1fr 1fr; min-height: 100dvh }
.porch > aside { display: grid; align-content: center; gap: 1rem; padding: clamp(1.5rem, 6vw, 5rem); color: white; background: linear-gradient(var(--deep-water) 30%, #0b5c8a) }
.porch > aside svg { width: 3rem; height: 3rem }
.porch > aside strong { font-size: clamp(1.5rem, 3.5vw, 2.5rem); line-height: 1.1 }
.porch > main { width: min(26rem, 100%); margin: auto; padding: 1.5rem }
.signed-out { visibility: hidden }
.sign-in-again { width: 26rem; border: 0; background: none; box-shadow: none }
.sign-in-again[open] { display: grid; gap: 1rem }
.sign-in-again > .row { order: -1 }
.sign-in-again::backdrop { background: var(--background) }

@media (max-width: 48rem) {
  .porch { grid-template: auto 1fr / 1fr }
  .porch > main { margin-block: 0 }
}
