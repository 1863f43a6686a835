.scene { position: relative; overflow: clip; background: linear-gradient(#a9dcf5, #e6f6f7) }

h1 {
  position: absolute;
  top: 0.3rem;
  left: max(1rem, 50% - 43rem);
  z-index: 1;
  margin: 0;
  color: inherit;
  font-size: clamp(1.35rem, 2.7vw, 2.3rem);
  font-weight: 700;
}

h1 em { color: var(--tape) }

svg {
  position: relative;
  display: block;
  width: min(100%, 88rem);
  margin: auto;
  overflow: visible;
  stroke: var(--ink);
  stroke-width: 1.4;
  stroke-linecap: round;
  stroke-linejoin: round;
}

.hills { fill: #b3dab0; stroke: none }
.lawn { fill: #6fa85f; stroke: none }
.ribbon { fill: none; stroke: var(--tape); stroke-width: 3.5; stroke-dasharray: 1; animation: unroll 0.8s }
.bow { fill: var(--tape) }

@keyframes unroll {
  from { stroke-dashoffset: 1 }
}
