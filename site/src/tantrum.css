.unused { margin: 0.45rem 0 0; font-size: 0.8rem; line-height: 1.35 }
.unused b { color: var(--tape) }
.unused button { min-height: 0; font: inherit }

.tantrum { display: grid; gap: 0.4rem }
#tantrum { margin: 0 0 0.2rem; outline: none; font-size: 0.85rem; line-height: 1.35 }

.howl {
  --card-edge: var(--tape);
  --card-face: #fde8e6;
  --card-hover: #fbd8d4;
  --card-ink: var(--tape);
  padding: 0.4rem 0.75rem;
}

.howl strong { font: 700 0.95rem/1.2 var(--font-heading) }
