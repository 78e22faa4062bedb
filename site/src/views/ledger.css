.choice {
  display: flex;
  align-items: center;
  justify-content: space-between;
  gap: 0.75rem;
  margin-bottom: -0.3rem;
}

.choice label { font-weight: 600 }

.choice output { white-space: nowrap }

.choice input[type="range"] {
  flex: 1 1 0;
  min-width: 4rem;
}

/* This keeps its width, so that the slider beside it doesn't move under the pointer. */
output[for="spare"] {
  flex: 0 0 3em;
  text-align: end;
}

.lengths {
  margin-top: -0.25rem;
  border: 0;
  background: none;
  font-size: 0.82rem;
}

.lengths :global(:is(th, td)) {
  height: 1.35rem;
  padding: 0 0.25rem;
  border-color: #ebe1cb;
  background: none;
}

.lengths :global(tr) { --row-background: transparent }

.lengths :global(tr:has([aria-pressed="true"]) td) { background: #f3e2b3 }

.color {
  display: grid;
  grid-template-columns: 1rem auto;
  align-items: center;
  justify-content: start;
  gap: 0.45rem;
  width: 100%;
  min-height: 1.35rem;
}

.color :global(.bobbin) { border-block-width: 0.15em }

.color:hover span { text-decoration: underline }

.dark-thread::after {
  content: "●";
  display: inline-block;
  margin-inline-start: 0.3em;
  color: var(--muted-foreground);
}

@media (pointer: coarse) {
  .color { min-height: 2.25rem }
}
