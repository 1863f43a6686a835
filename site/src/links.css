svg { position: absolute; inset: 0; width: 100%; height: 100%; overflow: visible }

.wait {
  fill: none;
  stroke: #b9aebf;
  stroke-linejoin: round;
  vector-effect: non-scaling-stroke;
  transition: d 0.5s;
}

.taut { stroke: var(--dark-gold); stroke-width: 2 }
.tape { stroke: var(--tape); stroke-width: 3 }

@media (forced-colors: active) {
  .wait:not(.taut, .tape) { stroke: CanvasText }
  .tape { stroke-width: 4; stroke-dasharray: 6 2 }
}
