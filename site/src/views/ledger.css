/* This is set close, so that the choices and the sprig's 15 rows fit a window of 1300 by 850. */
.ledger {
  display: grid;
  grid-template-columns: minmax(0, 1fr);
  gap: 0.6rem;
  margin-top: -0.3rem;
  line-height: 1.3;
}

.ledger section { gap: 0 }

.choice {
  display: flex;
  align-items: center;
  justify-content: space-between;
  gap: 0.75rem;
}

.choice label { font-weight: 600 }

.choice output { white-space: nowrap }

.choice input[type="range"] {
  flex: 1 1 0;
  min-width: 0;
}

/* This keeps its width, so that the slider beside it doesn't move under the pointer. */
output[for="spare"] {
  flex: 0 0 3em;
  text-align: end;
}

.lengths {
  border: 0;
  background: none;
  font-size: 0.82rem;
}

.lengths :global(:is(th, td)) {
  height: 1.25rem;
  padding: 0 0.25rem;
  border-color: #ebe1cb;
  background: none;
}

.lengths :global(tr) { --row-background: transparent }

.lengths :global(tr:has([aria-pressed="true"]) td) { background: #f3e2b3 }

.color {
  display: grid;
  grid-template-columns: 1rem auto;
  align-items: center;
  justify-content: start;
  gap: 0.45rem;
  width: 100%;
  min-height: 1.25rem;
}

.color :global(.bobbin) { border-block-width: 0.15em }

.color:hover span { text-decoration: underline }

.dark-thread::after {
  content: "●";
  display: inline-block;
  margin-inline-start: 0.3em;
  color: var(--muted-foreground);
}

/* Here the whole page scrolls, so there's room for every slider to have a line of its own. */
@media (max-width: 56rem) {
  .ledger { gap: 1rem }

  .ledger section { gap: 0.3rem }

  .choice:has(input[type="range"]) {
    flex-wrap: wrap;
    row-gap: 0.3rem;
  }

  .choice input[type="range"] {
    flex-basis: 100%;
    order: 1;
  }
}

@media (pointer: coarse) {
  .color { min-height: 2.25rem }
}
