.editor { width: min(38rem, 100vw - 1rem); max-width: none }
form { max-width: none }
.remove { margin-inline-end: auto }
