.desk { display: grid; gap: 0.4rem }
header { display: flex; flex-wrap: wrap; gap: 0.2rem 0.4rem; align-items: center }
h2 { margin: 0 auto 0 0; font-size: 1.15rem }
.facts { width: 100%; min-height: 2.7em; margin: 0; color: var(--faint-ink); font-size: 0.8rem; line-height: 1.35 }

.decree {
  --card-edge: #d9c391;
  --card-face: #fff6dd;
  --card-hover: #ffefc2;
  --card-ink: var(--dark-gold);
  position: relative;
  padding: 0.35rem 4.2rem 0.4rem 0.75rem;
}

.decree[aria-pressed="true"] { --card-edge: var(--tape); --card-face: #fde8e6; --card-hover: #fde8e6 }
.decree:disabled { opacity: 1; cursor: default }
.decree strong { font: 700 1.02rem/1.2 var(--font-heading) }
.decree em { color: var(--tape); font-style: normal }
.effect { color: var(--faint-ink); font-size: 0.76rem }

/* The price is stamped in a blob of sealing wax. */
.price {
  position: absolute;
  inset: 0 0.65rem 0 auto;
  display: grid;
  place-content: center;
  justify-items: center;
  width: 3.1rem;
  height: 3.1rem;
  margin: auto;
  border-radius: 48% 52% 45% 55% / 53% 46% 54% 47%;
  background: var(--tape);
  box-shadow: inset 0 0 0 3px #0002;
  color: white;
  font-size: 0.9rem;
  font-weight: 700;
  line-height: 1.1;
}

.too-dear { background: #e6dfd6; color: var(--faint-ink) }

@media (width < 60rem) {
  .desk { grid-template-columns: 5fr 5fr 4fr; gap: 0.35rem }
  header { grid-column: 1 / -1 }
  h2 { font-size: 1rem }
  .facts { min-height: 0 }
}

@media (width < 44rem) {
  .facts, .effect { display: none }
  .desk .decree { display: flex; flex-direction: column; align-items: start; padding: 0.4rem }
  .decree strong { flex: 1; font-size: 0.85rem }
  .decree :global(.kind) { font-size: 0.6rem; letter-spacing: 0 }
  .decree :global(.outcome) { padding-inline: 0.35rem; font-size: 0.66rem }
  .price { position: static; display: flex; gap: 0.2rem; align-items: center; width: 100%; height: 1.5rem; border-radius: 1rem; box-shadow: none }
}

@media (forced-colors: active) {
  .decree[aria-pressed="true"] { forced-color-adjust: auto; border: 3px solid Highlight; color: ButtonText }
  .desk :global(.matters), .price { border: 1px solid }
  .too-dear { border-style: dashed }
}
