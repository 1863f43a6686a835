.king, .arm { transition: rotate 0.4s }
.arm { transform-origin: 16px -28px; rotate: 55deg }
[data-mood="shouting"], [data-mood="feasting"] { animation: tantrum 0.25s infinite alternate ease-in-out }
[data-mood="feasting"] { animation-duration: 0.7s }
[data-mood="shouting"] .arm, [data-mood="feasting"] .arm { rotate: -115deg }
[data-mood="howling"] { animation: tantrum 0.12s 40 alternate ease-in-out }
[data-mood="howling"] .arm { rotate: -95deg }
.tears { stroke: #6cc4f5; stroke-width: 3.5; stroke-dasharray: 4 6; animation: weep 0.24s 20 linear }
[data-mood="asleep"] { rotate: -14deg }
[data-mood="asleep"] .arm { rotate: -10deg }

.speech {
  position: absolute;
  top: 0.55rem;
  left: 54.5%;
  margin: 0;
  padding: 0.3rem 0.9rem;
  border: 1.5px solid var(--ink);
  border-radius: 1.1rem 1.1rem 1.1rem 0;
  background: white;
  color: var(--ink);
  font: italic 700 clamp(0.8rem, 1.3vw, 1.1rem) / 1.2 var(--font-heading);
  transform-origin: bottom left;
  animation: blurt 0.25s;
}

@media (width < 60rem) {
  .speech { top: 2.7rem; left: 50%; width: max-content; max-width: 96vw; border-radius: 1.1rem; translate: -50% }
}

@keyframes tantrum {
  from { rotate: -4deg }
  to { rotate: 4deg; translate: 0 -4px }
}

@keyframes weep {
  to { stroke-dashoffset: -10 }
}

@keyframes blurt {
  from { scale: 0.6 }
}
