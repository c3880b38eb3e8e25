.to-buy { display: grid; grid-template-columns: auto 1fr; align-items: center; column-gap: 0.6rem }

/* A box to tick in the shop. */
.to-buy::before {
  content: "";
  grid-row: span 2;
  width: 1rem;
  height: 1rem;
  border: 1.5px solid;
  border-radius: 3px;
}

@media screen {
  .to-buy { grid-template-columns: 1fr }
  .to-buy::before { content: none }
}

.spending { width: min(100%, 20rem); margin-inline-start: auto }
