.unused { margin: 0.45rem 0 0; font-size: 0.8rem; line-height: 1.35 }
.unused b { color: var(--tape) }
.unused button { min-height: 0; font: inherit }

.tantrum { display: grid; gap: 0.4rem }
#tantrum { margin: 0 0 0.2rem; outline: none; font-size: 0.85rem; line-height: 1.35 }

.howl {
  display: grid;
  gap: 0.12rem;
  justify-content: stretch;
  padding: 0.4rem 0.75rem;
  border: 1px solid var(--tape);
  border-radius: 8px;
  background: #fde8e6;
  box-shadow: 0 2px var(--tape);
  line-height: 1.25;
  text-align: left;
  white-space: normal;
  cursor: pointer;
}

.howl:hover { background: #fbd8d4 }
.howl:active { translate: 0 2px; box-shadow: none }
.howl.circular { border-style: dashed; background: none; box-shadow: none }
.howl strong { font: 700 0.95rem/1.2 var(--font-heading) }
.kind { color: var(--tape); font-size: 0.66rem; font-weight: 700; letter-spacing: 0.07em; text-transform: uppercase }
.outcome { justify-self: start; padding: 0.05rem 0.5rem; border-radius: 1rem; background: #ece6ee; font-size: 0.75rem; font-weight: 700 }
.matters { background: var(--gold) }
