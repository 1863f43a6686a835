.stone { fill: #f3e2c0 }
.wall { fill: var(--wall) }
.roof { fill: var(--wing) }
.ream { fill: #fffaf0; stroke-width: 0.7 }
.figure { stroke-width: 1 }
.working .figure { animation: bustle 0.22s infinite alternate ease-in-out }
.turret { transition: translate 0.5s }
.office { animation: rise 0.5s }
text { fill: var(--ink); stroke: none; font: 700 10.5px var(--font-heading); text-anchor: middle }

@keyframes bustle {
  from { rotate: -9deg }
  to { rotate: 9deg; translate: 0 -7px }
}

@keyframes rise {
  from { scale: 1 0 }
}
