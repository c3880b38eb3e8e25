.masthead {
  background: linear-gradient(light-dark(#a9e0dd, #0d2233), light-dark(#ffe6bf, #4a3050));
}

.titles {
  display: flex;
  flex-wrap: wrap;
  align-items: start;
  justify-content: space-between;
  gap: 0.75rem;
  padding-top: 1.25rem;
}

h1 { font-size: clamp(1.8rem, 4vw, 2.5rem); font-style: italic }
hgroup p { color: var(--foreground) }
.tools { display: flex; flex-wrap: wrap; gap: 0.4rem }
