.difference { display: grid; gap: 0.1rem; overflow-wrap: anywhere }
label { padding-block: 0.2rem; font-weight: 600 }
small { padding-inline-start: 1.65rem }
.follows { color: var(--foreground); font-style: italic }
