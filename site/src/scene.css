.scene {
  position: relative;
  overflow: clip;
  background: linear-gradient(transparent, #ffffff66) #b2e0f7;
  transition: background-color 0.6s, color 0.6s;
}

.sunset { position: absolute; inset: 0; background: linear-gradient(#f0a9c0, #ffc873 70%) }
.night { background-color: #1d1c4a; color: var(--paper) }
.night .sunset { display: none }
.night h1 em { color: var(--gold) }
.night .grounds { filter: brightness(0.62) saturate(0.75) }
.grounds { transition: filter 0.6s }
.rounds { animation: walk 2.2s ease-in-out }

h1 {
  position: absolute;
  top: 0.3rem;
  left: max(1rem, 50% - 43rem);
  z-index: 1;
  margin: 0;
  color: inherit;
  font-size: clamp(1.35rem, 2.7vw, 2.3rem);
  font-weight: 700;
}

h1 em { color: var(--tape) }

svg {
  position: relative;
  display: block;
  width: min(100%, 88rem);
  margin: auto;
  overflow: visible;
  stroke: var(--ink);
  stroke-width: 1.4;
  stroke-linecap: round;
  stroke-linejoin: round;
}

.hills { fill: #b3dab0; stroke: none }
.lawn { fill: #6fa85f; stroke: none }
.ribbon { fill: none; stroke: var(--tape); stroke-width: 3.5; stroke-dasharray: 1; animation: unroll 0.8s }
.bow { fill: var(--tape) }
.scrap { fill: none; stroke: var(--tape); stroke-width: 3.5 }
.blade { rotate: 22deg; animation: snip 0.3s 8 alternate ease-in-out }

/* A phone shows only the middle of the palace, so that the King stays large enough to see. */
@media (width < 60rem) {
  .scene { padding-top: 3.6rem }
  h1 { top: 0.6rem }
  svg { min-height: 8.5rem }
}

@keyframes walk {
  from { translate: var(--from) }
}

@keyframes snip {
  to { rotate: 3deg }
}

@keyframes unroll {
  from { stroke-dashoffset: 1 }
}
