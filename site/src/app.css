main { display: grid; gap: 1.5rem 2.5rem; padding-block: 1.25rem 4rem }

.work, .panel {
  display: grid;
  grid-template-columns: minmax(0, 1fr);
  align-content: start;
  gap: 1rem;
  min-width: 0;
  margin: 0;
  padding: 0;
}

@media screen and (width >= 60rem) {
  main { grid-template-columns: 24rem minmax(0, 1fr) }
}

@media screen and (width >= 60rem) and (height >= 38rem) {
  .beside { position: sticky; top: 1rem; align-self: start }
}
