.forecast, .threat { margin: 0.45rem 0 0; color: var(--faint-ink); font-size: 0.8rem; line-height: 1.35 }
.forecast b { color: var(--ink) }
.threat b { color: var(--queen) }
.threat + .forecast { margin-top: 0.35rem }

.report { display: grid; gap: 0.6rem; padding: 0.5rem 0.25rem; font-size: 0.9rem; text-align: center }
.report > * { margin: 0 }
.report h2 { font-size: 1.4rem }
.earned { color: var(--dark-gold); font: 700 2.2rem/1 var(--font-heading) }
.overnight, .snip { padding: 0.8rem 1rem; border-radius: 8px; background: #2b2a5e; color: var(--paper) }
.snip { background: var(--queen) }
.overnight b, .snip b { color: var(--gold) }

ul { display: flex; flex-wrap: wrap; gap: 0.3rem; place-content: start center; min-height: 5rem; padding: 0; list-style: none }
li { margin: 0; padding: 0.1rem 0.6rem; border-radius: 1rem; background: var(--wall); font-size: 0.8rem }
