/* If it were centered, the lines would move from under a finger as the result grows. */
:global(dialog.editor:has(.groups)) { margin-top: 1.25rem }

.groups { display: grid; gap: 0.75rem }
.groups:empty { display: none }
fieldset { display: grid; gap: 0.6rem; min-width: 0; margin: 0; padding: 0.5rem 0.75rem 0.75rem; border: 1px solid var(--border); border-radius: 10px }
legend { padding-inline: 0.4rem; overflow-wrap: anywhere }
legend, legend label { font: italic 700 1.15rem var(--font-heading) }
