.result { display: grid; gap: 0.4rem; padding: 0.75rem; border-radius: 10px; background: var(--muted) }
h3, p, ul { margin: 0 }
ul { padding: 0; list-style: none }
li { display: flex; flex-wrap: wrap; justify-content: space-between; gap: 0 1rem; font-variant-numeric: tabular-nums }
.figures { white-space: nowrap }
