.ending { display: grid; gap: 0.45rem; font-size: 0.9rem; text-align: center }
h2 { margin: 0; font-size: 1.7rem }
p { margin: 0 }
b { color: var(--royal); font: 700 1.1rem var(--font-heading) }
