.corner { position: absolute; top: 0.5rem; right: max(0.75rem, 50% - 43rem); display: flex; gap: 0.35rem }
.corner button { border-radius: 1rem; background: #fffcf4dd; color: var(--ink) }
h2 { outline: none }
