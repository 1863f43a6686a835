.status-bar {
  position: sticky;
  top: 0;
  z-index: 3;
  display: flex;
  gap: 0.4rem 1.1rem;
  align-items: center;
  padding: 0.45rem max(1rem, 50% - 43rem);
  background: var(--ink);
  color: var(--paper);
}

dl { display: flex; gap: 1.6rem; margin: 0 }
dt { color: #cbbde0; font-size: 0.62rem; letter-spacing: 0.09em; text-transform: uppercase }
#month { color: var(--gold); font-weight: 700 }

dd {
  margin: 0;
  font: 700 1.4rem/1.1 var(--font-heading);
  font-variant-numeric: lining-nums tabular-nums;
  white-space: nowrap;
}

dd small { color: #cbbde0; font-size: 0.85rem; font-weight: 400 }
#cookies { display: flex; gap: 0.25rem; align-items: center; min-width: 3.9rem; color: var(--gold) }

progress { flex: 1; min-width: 0; height: 0.7rem; border: 0; background: #ffffff26 }
progress::-webkit-progress-bar { height: 100%; background: none }
progress::-webkit-progress-value { background: var(--gold); transition: width 0.5s }
progress::-moz-progress-bar { background: var(--gold) }

.buttons { display: flex; gap: 0.5rem; width: 23.5rem }
.repeal { border-color: #ffffff55; background: none; color: inherit }
#advance { flex: 1; height: 2.5rem; border: 0; background: var(--gold); color: var(--ink); font: 700 1.2rem var(--font-heading) }
#advance:hover { background: #ffd163 }
button:focus-visible { outline: 2px solid white; outline-offset: 2px }

@media (width >= 60rem) {
  .prompting progress, .prompting .supper { display: none }
}

@media (width < 60rem) {
  .buttons { width: 19rem }
}

@media (width < 48rem) {
  .status-bar { flex-wrap: wrap; column-gap: 0.6rem; padding-inline: 0.75rem }
  dl { gap: 0.7rem }
  dd { font-size: 1.15rem }
  .buttons { width: 100% }
}

@media (forced-colors: active) {
  .status-bar { border-bottom: 1px solid }
  progress { forced-color-adjust: none; --gold: Highlight; border: 1px solid CanvasText; background: none }
  #advance { border: 2px solid }
  .repeal:disabled { border-color: GrayText; color: GrayText; opacity: 1 }
}
