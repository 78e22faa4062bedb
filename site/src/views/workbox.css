.nibs {
  display: grid;
  grid-auto-columns: 1fr;
  grid-auto-flow: column;
  gap: 0.35rem;
}

.nibs button {
  display: grid;
  justify-items: center;
  gap: 0.15rem;
  padding: 0.5rem 0 0.4rem;
  border: 1px solid var(--rule);
  border-radius: 0.5rem;
  font-size: 0.82rem;
}

.nibs button:hover { background: var(--highlight) }

.nibs button[aria-pressed="true"] {
  border-color: var(--felt);
  background: var(--felt);
  color: var(--chalk);
}

.nibs :global(svg) {
  width: 2.4rem;
  height: 1.7rem;
}

.nibs :global(svg:not(.stitches)) { padding-block: 0.15rem }

.stitches {
  fill: none;
  stroke: currentColor;
  stroke-linecap: round;
  stroke-width: 2.3;
}

/* This keeps its height, so that nothing moves when another tool is picked. */
.advice { min-height: 2lh }

.width {
  display: grid;
  grid-template-columns: auto 1fr 3.2rem;
  align-items: center;
  gap: 0.75rem;
}

.width output { text-align: end }

.bobbins {
  display: grid;
  grid-template-columns: repeat(6, 1fr);
  gap: 0.15rem 0.4rem;
}

.bobbins button {
  display: block;
  padding: 0.35rem 0.45rem;
  border-radius: 0.5rem;
}

.bobbins button:hover { background: var(--highlight) }

.bobbins button[aria-pressed="true"] { background: var(--felt) }

.patterns {
  display: grid;
  grid-template-columns: repeat(3, 1fr);
  gap: 0.35rem;
}

.patterns button {
  border: 1px solid var(--rule);
  background: none;
}

.patterns button:hover { background: var(--highlight) }

@media (forced-colors: active) {
  :is(.nibs, .bobbins) button[aria-pressed="true"] {
    background: Highlight;
    color: HighlightText;
  }
}
