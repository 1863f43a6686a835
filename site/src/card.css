.choice {
  display: grid;
  gap: 0.12rem;
  justify-content: stretch;
  border: 1px solid var(--card-edge);
  border-radius: 8px;
  background: var(--card-face);
  box-shadow: 0 2px var(--card-edge);
  line-height: 1.25;
  text-align: left;
  white-space: normal;
  cursor: pointer;
}

.choice:hover { background: var(--card-hover) }
.choice:active { translate: 0 2px; box-shadow: none }
.choice.ruled-out { border-style: dashed; background: none; box-shadow: none }

.kind {
  color: var(--card-ink);
  font-size: 0.66rem;
  font-weight: 700;
  letter-spacing: 0.07em;
  text-transform: uppercase;
}

.pill {
  padding: 0.05rem 0.5rem;
  border-radius: 1rem;
  background: #ece6ee;
  font-size: 0.75rem;
  font-weight: 700;
  justify-self: start;
}

.matters { background: var(--gold) }
