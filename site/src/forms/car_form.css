.preview {
  padding: 1rem calc(50% - 7rem) 0.5rem;
  border-radius: 10px;
  background: linear-gradient(light-dark(#a9e0dd, #0d2233), light-dark(#ffe6bf, #4a3050) 80%, #46424a 0);
}

/* There's room for the longer note, so that the fields don't move while a name is typed. */
.slip-note { min-height: 2lh }

.choices label { text-transform: capitalize }

.swatch {
  width: 2rem;
  height: 2rem;
  border: 0;
  border-radius: 50%;
  background: var(--paint);
  appearance: none;
  cursor: pointer;
}

.swatch:checked { box-shadow: 0 0 0 2px var(--card), 0 0 0 4px var(--foreground) }
