.paper { display: grid; grid-template-columns: minmax(0, 1fr); gap: 1rem }
header { display: flex; align-items: start; justify-content: space-between; gap: 1rem }
h2 { font: 700 1.5rem var(--font-heading) }
h3 { margin: 0; font: italic 700 1.3rem var(--font-heading) }

.slips {
  display: grid;
  grid-template-columns: repeat(auto-fill, minmax(min(100%, 18rem), 1fr));
  gap: 0.75rem;
}

.slip {
  display: grid;
  grid-template-rows: auto 1fr;
  gap: 0.4rem;
  padding: 0.8rem 1rem;
  border: 1.5px dashed var(--input);
  border-radius: 6px;
  break-inside: avoid;
}

.tally { margin: 0; text-align: end }

@media screen {
  .paper {
    --background: var(--card);
    padding: clamp(0.75rem, 2vw, 1.5rem);
    border: 1px solid var(--border);
    border-radius: 14px;
    background: var(--card);
  }
}

@media print {
  .portions { break-before: page }
}
