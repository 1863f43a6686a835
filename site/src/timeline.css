.timeline {
  --row: 19px;
  --tab: 1.4rem;
  --name: 8.6rem;
  --crew: 3.3rem;
  --hatching: repeating-linear-gradient(135deg, #fffd 0 2px, #3a2a4d55 2px 4px);
  padding: 3rem 0.75rem 0.6rem;
  overflow: clip;
}

.chart { position: relative }

/* A layer lies over the tracks of all the rows. */
.layer {
  position: absolute;
  inset: 0 0 0 calc(var(--tab) + var(--name) + var(--crew));
  pointer-events: none;
}

.mark, .pin { position: absolute; inset-block: 0; transition: left 0.5s }

/* The ruler's labels are a line above the pin's, so that it can never cover one. */
.mark { top: -1.4rem; border-left: 1px solid #f0e7d4; color: var(--faint-ink) }
.pin { border-left: 2px solid var(--pin); translate: -1px }
.future { position: absolute; inset: 0; border-left: 2px solid var(--tape); background: #fffcf4b8 }
.nap { --pin: var(--royal) }

.mark span, .pin span {
  position: absolute;
  bottom: 100%;
  translate: -50%;
  padding: 2px 9px;
  font-size: 0.72rem;
  white-space: nowrap;
}

.pin span {
  border-radius: 1rem;
  background: var(--pin);
  color: white;
  font-weight: 700;
}

.wing { position: relative; padding-left: var(--tab); box-shadow: 0 -1px var(--rule) }

.wing-name {
  position: absolute;
  inset: 2px auto 3px 0;
  border-radius: 5px;
  background: var(--wall);
  font: 700 0.62rem/1.2rem var(--font-sans);
  letter-spacing: 0.08em;
  text-align: center;
  text-transform: uppercase;
  writing-mode: vertical-rl;
  rotate: 180deg;
}

.chore {
  display: grid;
  grid-template-columns: var(--name) var(--crew) 1fr;
  gap: 0;
  align-items: center;
  width: 100%;
  height: var(--row);
  min-height: 0;
  padding: 0;
  border-radius: 4px;
  color: var(--faint-ink);
  font-size: 0.8rem;
  text-align: left;
  cursor: pointer;
}

.chore:hover { background: #5b3a8e12 }
.chore[aria-pressed="true"] { background: #5b3a8e1c; box-shadow: inset 0 0 0 1.5px var(--royal) }
.critical { color: var(--ink); font-weight: 700 }
.name { padding-left: 0.25rem; overflow: hidden; text-overflow: ellipsis; white-space: nowrap }
.crew { display: flex; gap: 1px }
.moved, .change { color: var(--tape); font: 700 0.65rem/12px var(--font-sans) }
.track { position: relative; height: 100% }

.servant {
  width: 8px;
  height: 12px;
  background:
    radial-gradient(circle at 50% 2.5px, currentColor 2.2px, transparent 2.7px),
    radial-gradient(4px 6.5px at 50% 100%, currentColor 92%, transparent);
}

.bar, .time-to-spare { position: absolute; transition: left 0.5s, width 0.5s, background-color 0.5s }
.time-to-spare { inset-block: 36%; background: var(--wing); opacity: 0.25 }

.bar {
  inset-block: 16%;
  display: flex;
  gap: 1px;
  align-items: center;
  padding-right: 2px;
  overflow: hidden;
  border-radius: 4px;
  background: var(--wing);
}

.critical .bar, .longest { background: var(--gold); outline: 1.5px solid var(--dark-gold) }
.outline { position: absolute; inset-block: 10%; border: 1.5px dashed var(--ink); border-radius: 4px }
.paperwork { background: var(--hatching) }
.bar .paperwork { flex: none; height: 100%; margin-right: auto }
.seal { flex: none; width: 7px; height: 7px; border-radius: 50%; background: var(--tape) }

.legend {
  display: flex;
  flex-wrap: wrap;
  gap: 0.2rem 1.2rem;
  justify-content: center;
  margin: 0;
  padding: 0.55rem 0 0;
  border-top: 1px solid var(--rule);
  color: var(--faint-ink);
  font-size: 0.75rem;
}

.legend li { display: flex; gap: 0.4rem; align-items: center; margin: 0 }
.sample { width: 22px; height: 10px; border-radius: 3px }
.spare { height: 5px; background: #cfdaf0 }
.tape { height: 3px; background: var(--tape) }

@media (width < 60rem), (pointer: coarse) {
  .timeline { --row: 28px }
}

@media (width < 44rem) {
  .timeline { --name: 7.6rem; --crew: 3.1rem; padding-inline: 0.35rem 0.8rem }
  .chore { font-size: 0.74rem }
  .pin span { translate: -70% }
  .mark:not(:nth-child(4n + 1)) span { display: none }
}

/* Forced colors would remove these backgrounds, so they're drawn here in the theme's colors. A theme
   may have few hues, so the marks also differ in shape. */
@media (forced-colors: active) {
  .timeline { --hatching: repeating-linear-gradient(135deg, Canvas 0 2px, CanvasText 2px 4px) }
  .chore, .legend i { forced-color-adjust: none; outline-color: Highlight }
  .chore { border: 0 }
  .chore:hover, .chore[aria-pressed="true"] { background: color-mix(in srgb, CanvasText 12%, transparent) }
  .wing-name { outline: 1px solid }
  .mark { border-left: 1px dotted GrayText }
  .pin span { border: 1px solid }
  .legend { border-color: CanvasText }
  .bar { background: color-mix(in srgb, CanvasText 20%, Canvas); outline: 1px solid CanvasText }
  .time-to-spare, .spare { background: GrayText; opacity: 1 }
  .time-to-spare { inset-block: calc(50% - 1.5px) }
  .spare { height: 3px }
  .seal { outline: 1px solid Canvas }
  .tape { height: 4px; border-radius: 0; background: repeating-linear-gradient(90deg, var(--tape) 0 6px, Canvas 6px 8px) }
}
