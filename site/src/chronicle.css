.month { display: block; width: 100%; max-width: 24rem; margin: auto }
.month text { fill: var(--faint-ink); font-size: 10px; text-anchor: middle }
.month rect { fill: var(--royal) }
.month .won { fill: var(--gold); stroke: var(--dark-gold) }
.hour { stroke: var(--rule) }
.supper { stroke: var(--tape); stroke-dasharray: 4 3 }

.totals { display: flex; justify-content: space-around; margin: 0.5rem 0 0; text-align: center }
dt { color: var(--faint-ink); font-size: 0.72rem }
dd { margin: 0; font: 700 1.3rem var(--font-heading); font-variant-numeric: lining-nums }

.blank { margin: 2rem 1rem; color: var(--faint-ink); text-align: center }
.statutes { max-height: 24rem; margin: 0; padding-left: 2.2rem; overflow: auto; font-family: var(--font-heading) }
.statutes li { margin: 0 0 0.55rem; line-height: 1.25 }
.statutes small { display: block; color: var(--faint-ink); font: 0.75rem var(--font-sans) }
.statutes s { color: var(--faint-ink) }
.statutes .cut { color: var(--queen); font-weight: 700 }
.statutes .put-back { color: var(--tape); font-weight: 700 }
