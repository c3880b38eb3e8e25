.masthead {
  background: linear-gradient(light-dark(#a9e0dd, #0d2233), light-dark(#ffe6bf, #4a3050));
}

.titles, main { max-width: 80rem; margin-inline: auto; padding-inline: clamp(0.75rem, 3vw, 2rem) }

.titles {
  display: flex;
  flex-wrap: wrap;
  align-items: start;
  justify-content: space-between;
  gap: 0.75rem;
  padding-top: 1.25rem;
}

h1 { font-size: clamp(1.8rem, 4vw, 2.5rem); font-style: italic }
hgroup p { color: var(--foreground) }
.tools { display: flex; flex-wrap: wrap; gap: 0.4rem }

main { display: grid; gap: 1.5rem 2.5rem; padding-block: 1.25rem 4rem }

.work, .panel {
  display: grid;
  grid-template-columns: minmax(0, 1fr);
  align-content: start;
  gap: 1rem;
  min-width: 0;
  margin: 0;
  padding: 0;
}

@media screen and (width >= 60rem) {
  main { grid-template-columns: 24rem minmax(0, 1fr) }
}

@media screen and (width >= 60rem) and (height >= 38rem) {
  .beside { position: sticky; top: 1rem; align-self: start }
}
