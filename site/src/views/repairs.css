.cars {
  display: grid;
  grid-template-columns: repeat(auto-fill, minmax(min(100%, 21rem), 1fr));
  gap: 1rem;
}

.empty { padding-bottom: 0 }
.add-car { justify-self: center }
.add-repair { margin-top: auto; border-radius: 0; color: var(--primary-text); outline-offset: -3px }

.car {
  display: flex;
  flex-direction: column;
  overflow: clip;
  border: 1px solid var(--border);
  border-radius: 14px;
  background: var(--card);
}

.car > header {
  display: flex;
  align-items: center;
  gap: 0.75rem;
  padding: 0.7rem 0.5rem 0.7rem 1rem;
  border-top: 4px solid var(--paint);
  background: color-mix(in srgb, var(--paint) 13%, var(--card));
}

.portrait { flex: none; width: 5.2rem; filter: drop-shadow(0 0 0.5px #0009) }
hgroup { flex: 1; min-width: 0; gap: 0 }
hgroup p { margin: 0 }
h3 { font-size: 1.05rem }
h4 { margin: 0; font: 600 1rem var(--font-sans) }

.repair {
  display: grid;
  gap: 0.4rem;
  padding: 0.7rem 1rem;
  border-bottom: 1px solid var(--border);
  outline: none;
  transition: background-color 0.3s;
}

.repair.complete { background: color-mix(in srgb, var(--done) 6%, var(--card)) }
.repair > header, .repair > footer { display: flex; align-items: center; gap: 0.5rem }
.repair > footer { flex-wrap: wrap; min-height: 2rem }
.repair h4, .repair > footer > :first-child { margin-inline-end: auto }
.repair > header button { margin-inline: -0.25rem -0.35rem }
.badge { flex: none }
.quote { flex: 1 1 8rem }
small { color: var(--muted-foreground) }

ul { display: grid; gap: 0.15rem; margin: 0; padding: 0 }

.need {
  display: grid;
  grid-template-columns: auto 1fr auto;
  align-items: center;
  column-gap: 0.45rem;
  color: var(--muted-foreground);
  font-size: 0.93rem;
}

.need.present { color: var(--done) }
.need span { color: var(--foreground) }
.need .held { grid-column: 2 / -1 }

.stamp {
  padding: 0.05rem 0.5rem;
  border: 2px solid;
  border-radius: 5px;
  color: var(--done);
  font-size: 0.78rem;
  letter-spacing: 0.12em;
  text-transform: uppercase;
  rotate: -2deg;
}

@media (prefers-reduced-motion: no-preference) {
  .stamp { animation: stamp 0.25s ease-in }
}

@keyframes stamp {
  from { scale: 1.8; opacity: 0 }
}
