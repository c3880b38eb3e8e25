@import "stet/look";

@palette { color: #0b7477; gray: warm }

:root {
  scroll-padding-bottom: 3.5rem;
  --font-size: 15px;
  --font-heading: "Iowan Old Style", "Palatino Linotype", Palatino, "Liberation Serif", serif;
  --background: light-dark(#fdf8ee, #14110f);
  --done: light-dark(#1b7340, #6fd39a);
  --alarm: light-dark(#bb2a20, #ff8f85);
}

h1, h2, h3, h4, p, li { overflow-wrap: anywhere }

dialog h2 { font: 700 1.5rem var(--font-heading) }

.page-width { max-width: 80rem; margin-inline: auto; padding-inline: clamp(0.75rem, 3vw, 2rem) }

/* Fields that sit side by side. */
.fields {
  display: grid;
  grid-template-columns: repeat(auto-fit, minmax(7rem, 1fr));
  align-items: start;
  gap: 0.75rem;
}

/* Radio buttons in a row. */
.choices { display: flex; flex-flow: row wrap; gap: 0.6rem 1rem; margin: 0; padding: 0; border: 0 }

.paint-turquoise { --paint: #35c2bd }
.paint-cherry { --paint: #ec5a50 }
.paint-mango { --paint: #f7b733 }
.paint-flamingo { --paint: #f792b6 }
.paint-cobalt { --paint: #6098ec }
.paint-palm { --paint: #76b852 }
.paint-orchid { --paint: #b088e0 }
.paint-coffee { --paint: #bd9068 }

/* Amounts in a column, with their total at the foot. */
.sums { display: flex; flex-direction: column; gap: 0.2rem; margin-block: 0 }
.sums > div { display: flex; justify-content: space-between; gap: 1rem }
.sums :is(dt, dd) { margin: 0; color: inherit; font: inherit; font-variant-numeric: tabular-nums }
.sums dt { overflow-wrap: anywhere }
.sums dd { flex: none }
.sums .total { margin-top: auto; padding-top: 0.3rem; border-top: 1px solid; font-weight: 700 }

@media screen {
  .print-only { display: none }
}

@media print {
  :root { --background: white; --font-size: 13px }
  .screen-only { display: none !important }
  .print-only { padding-inline: 0.75rem }
}
