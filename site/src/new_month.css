.calendar {
  display: grid;
  grid-template-columns: repeat(auto-fill, minmax(7.8rem, 1fr));
  gap: 0.35rem;
  margin: 0;
  padding: 0;
  border: 0;
}

legend { padding: 0 0 0.4rem; color: var(--faint-ink); font-size: 0.85rem; font-weight: 400 }

label {
  display: grid;
  grid-template-columns: auto 1fr;
  gap: 0 0.4rem;
  align-items: center;
  margin: 0;
  padding: 0.35rem 0.5rem;
  border: 1px solid #d9c391;
  border-radius: 8px;
  background: #fff6dd;
  cursor: pointer;
}

label:has(:checked) { border-color: var(--royal); background: #ebe2f8; box-shadow: inset 0 0 0 1px var(--royal) }
input { margin: 0 }
b { grid-area: 1 / 2; font: 700 1rem var(--font-heading) }
small { grid-column: 1 / -1; margin: 0; color: var(--faint-ink); font-size: 0.72rem }
.record { color: var(--dark-gold); font-weight: 700 }
.answers { display: flex; gap: 0.5rem; justify-content: end; margin-top: 1rem }
