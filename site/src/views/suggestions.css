.suggestions, .additions { display: grid; gap: 0.7rem }

.suggestions {
  padding: 0.9rem 1.1rem;
  border: 1px solid light-dark(#ebcd84, #5a4820);
  border-radius: 14px;
  outline: none;
  background: light-dark(#fff1cb, #2a2313);
}

header, footer { display: flex; flex-wrap: wrap; align-items: center; gap: 0.5rem 1rem }
h2 { display: flex; align-items: center; gap: 0.4rem; margin: 0 auto 0 0; font: 700 1.35rem var(--font-heading) }
p, ul, li { margin: 0 }
ul { padding: 0; list-style: none }
footer p { flex: 1 1 16rem }

.gains { display: flex; flex-wrap: wrap; gap: 0.35rem }

.gains li {
  padding: 0.15rem 0.7rem;
  border: 1px solid var(--paint);
  border-radius: 1rem;
  background: color-mix(in srgb, var(--paint) 28%, var(--card));
}

.gains small { margin-inline-start: 0.2rem; font-weight: 700 }
.packs { columns: 19rem; font-size: 0.93rem }
.packs small { color: var(--done); font-weight: 600 }
.fresh { padding-top: 0.7rem; border-top: 1px dashed light-dark(#d4b05a, #6b5729) }
.fresh button { background: var(--card); box-shadow: 0 0 0 1px light-dark(#d4b05a, #6b5729) }
