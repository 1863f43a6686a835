.tag {
  position: absolute;
  inset: 50% 0 auto auto;
  z-index: 1;
  translate: 0 -50%;
  padding: 0 0.45rem;
  border-radius: 1rem;
  background: #f1ecec;
  color: var(--faint-ink);
  font: 400 0.7rem/16px var(--font-sans);
}

.matters { background: var(--royal); color: white; font-weight: 700 }
.cut { background: var(--queen); color: white }
.circular { background: #fde8e6; color: var(--tape) }

.prompt {
  position: fixed;
  inset: auto 0 0.75rem;
  z-index: 4;
  display: flex;
  gap: 1rem;
  align-items: center;
  width: fit-content;
  max-width: 94vw;
  margin: auto;
  padding: 0.5rem 0.6rem 0.5rem 1.1rem;
  border-radius: 12px;
  background: var(--tape);
  box-shadow: 0 4px 18px #3a2a4d66;
  color: white;
  font-weight: 700;
}

/* In a wide window it takes the middle of the status bar, where it can cover nothing. */
@media (width >= 60rem) {
  .prompt {
    position: static;
    flex: 1;
    gap: 0.5rem;
    justify-content: space-between;
    height: 2.5rem;
    padding: 0 0.4rem 0 0.7rem;
    border-radius: 8px;
    box-shadow: none;
    font-size: clamp(0.75rem, 1.2vw, 1rem);
    line-height: 1.15;
  }
}

.circle { position: relative; padding-left: 2.2rem; line-height: 1.7rem; list-style: none }
.circle li { margin: 0 }

/* A loop of tape joins the last line to the first. */
.circle::before {
  content: "";
  position: absolute;
  inset: 0.75rem auto 0.75rem 0.2rem;
  width: 1.5rem;
  border: 4px solid var(--tape);
  border-right: 0;
  border-radius: 1.2rem 0 0 1.2rem;
}

@media (forced-colors: active) {
  .tag { forced-color-adjust: auto; background: Canvas; color: CanvasText }
  .matters, .prompt { border: 1px solid }
}
