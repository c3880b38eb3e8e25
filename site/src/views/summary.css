aside { display: grid; gap: 1rem; max-width: 26rem; margin-inline: auto }

.score { margin: 0; font: 1.3rem/1 var(--font-heading); text-align: center }
.score strong { color: var(--primary-text); font-size: 3rem }

.gauge {
  --fill: var(--primary);
  display: grid;
  grid-template-columns: 1fr auto;
  gap: 0.25rem 0.5rem;
  font-variant-numeric: tabular-nums;
}

.gauge.over { --fill: var(--alarm) }
.gauge small { color: var(--muted-foreground) }
.used, .left { text-align: end }
.over .left { color: var(--alarm); font-weight: 700 }

.bar {
  display: flex;
  grid-column: 1 / -1;
  height: 0.7rem;
  overflow: hidden;
  border-radius: 1rem;
  background: color-mix(in srgb, var(--foreground) 12%, transparent);
}

.bar div { background: var(--fill); transition: width 0.4s }
.bar .overhead { opacity: 0.5 }

.ticker {
  position: fixed;
  inset: auto 0 0;
  z-index: 5;
  display: flex;
  justify-content: space-around;
  max-width: none;
  margin: 0;
  padding: 0.6rem;
  border-top: 1px solid var(--border);
  background: var(--card);
}

@media (width >= 60rem) {
  .ticker { display: none }
}
