.editor { width: min(38rem, 100vw - 1rem); max-width: none }
form { max-width: none }
h2 { font: 700 1.5rem var(--font-heading) }
.remove { margin-inline-end: auto }
