.crew { display: grid; grid-template-columns: repeat(auto-fill, minmax(16rem, 1fr)); gap: .75rem }
.crew > .card { display: flex; align-items: start; gap: .75rem; padding: 1rem }
.crew > .card > div { display: grid; gap: .125rem; overflow-wrap: anywhere }
