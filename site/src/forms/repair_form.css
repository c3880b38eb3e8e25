.line { display: grid; gap: 0.6rem; padding: 0.75rem; border-radius: 10px; background: var(--muted) }
.choice { display: grid; grid-template-columns: minmax(0, 1fr) 4.5rem auto; align-items: start; gap: 0.5rem }
.choice > button { margin-top: 1.75rem }
.another { justify-self: start; align-self: start }
