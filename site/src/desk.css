.desk { display: grid; gap: 0.4rem }
header { display: flex; flex-wrap: wrap; gap: 0.2rem 0.4rem; align-items: center }
h2 { margin: 0 auto 0 0; font-size: 1.15rem }
.facts { width: 100%; min-height: 2.7em; margin: 0; color: var(--faint-ink); font-size: 0.8rem; line-height: 1.35 }

.standing, .outcome {
  padding: 0.05rem 0.5rem;
  border-radius: 1rem;
  background: #ece6ee;
  font-size: 0.75rem;
  font-weight: 700;
  justify-self: start;
}

.matters { background: var(--gold) }

.decree {
  position: relative;
  display: grid;
  gap: 0.12rem;
  justify-content: stretch;
  padding: 0.35rem 4.2rem 0.4rem 0.75rem;
  border: 1px solid #d9c391;
  border-radius: 8px;
  background: #fff6dd;
  box-shadow: 0 2px #d9c391;
  line-height: 1.25;
  text-align: left;
  white-space: normal;
  cursor: pointer;
}

.decree:hover { background: #ffefc2 }
.decree[aria-pressed="true"] { border-color: var(--tape); background: #fde8e6; box-shadow: 0 2px var(--tape) }
.decree:active { translate: 0 2px; box-shadow: none }
.decree:disabled { border-style: dashed; background: none; box-shadow: none; opacity: 1; cursor: default }
.decree strong { font: 700 1.02rem/1.2 var(--font-heading) }
.effect { color: var(--faint-ink); font-size: 0.76rem }

.kind {
  color: var(--dark-gold);
  font-size: 0.66rem;
  font-weight: 700;
  letter-spacing: 0.07em;
  text-transform: uppercase;
}

.kind em { color: var(--tape); font-style: normal }

/* The price is stamped in a blob of sealing wax. */
.price {
  position: absolute;
  inset: 0 0.65rem 0 auto;
  display: grid;
  place-content: center;
  justify-items: center;
  width: 3.1rem;
  height: 3.1rem;
  margin: auto;
  border-radius: 48% 52% 45% 55% / 53% 46% 54% 47%;
  background: var(--tape);
  box-shadow: inset 0 0 0 3px #0002;
  color: white;
  font-size: 0.9rem;
  font-weight: 700;
  line-height: 1.1;
}

.too-dear { background: #e6dfd6; color: var(--faint-ink) }

@media (width < 60rem) {
  .desk { grid-template-columns: 5fr 5fr 4fr; gap: 0.35rem }
  header { grid-column: 1 / -1 }
  h2 { font-size: 1rem }
  .facts { min-height: 0 }
}

@media (width < 44rem) {
  .facts, .effect { display: none }
  .decree { display: flex; flex-direction: column; align-items: start; padding: 0.4rem }
  .decree strong { flex: 1; font-size: 0.85rem }
  .kind { font-size: 0.6rem; letter-spacing: 0 }
  .outcome { padding-inline: 0.35rem; font-size: 0.66rem }
  .price { position: static; display: flex; gap: 0.2rem; align-items: center; width: 100%; height: 1.5rem; border-radius: 1rem; box-shadow: none }
}

@media (forced-colors: active) {
  .decree[aria-pressed="true"] { forced-color-adjust: auto; border: 3px solid Highlight; color: ButtonText }
  .matters, .price { border: 1px solid }
  .too-dear { border-style: dashed }
}
