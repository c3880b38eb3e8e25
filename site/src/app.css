main { display: grid; gap: 1.5rem 2.5rem; padding-block: 1.25rem 4rem }

.work, .panel {
  display: grid;
  grid-template-columns: minmax(0, 1fr);
  align-content: start;
  gap: 1rem;
  min-width: 0;
  margin: 0;
  padding: 0;
}

.top { display: flex; flex-wrap: wrap; align-items: center; justify-content: space-between; gap: 0.5rem 1rem }
.top :global([role="tab"]) { font-size: 1.1rem; font-weight: 600 }
.top :global(p) { margin: 0 }

@media screen and (width >= 60rem) {
  main { grid-template-columns: 24rem minmax(0, 1fr) }
}

@media screen and (width >= 60rem) and (height >= 38rem) {
  .beside { position: sticky; top: 1rem; align-self: start }
}
