/* Only the list scrolls, so the current step and Next stay where they are. */
section.steps {
  position: relative;
  display: flex;
  flex-direction: column;
  gap: 0.6rem;
}

.current {
  display: grid;
  grid-template-columns: 2.4rem minmax(0, 1fr);
  align-items: center;
  gap: 0.4rem 0.9rem;
}

.current h2 { grid-column: 1 / -1 }

.steps .current p {
  font-size: 0.92rem;
  line-height: 1.35;
}

.done {
  position: absolute;
  top: 0;
  right: 0;
}

.outlined {
  border: 1px solid var(--rule);
  background: none;
}

.outlined:hover { background: var(--highlight) }

.moves {
  display: grid;
  grid-template-columns: 1fr 2fr;
  gap: 0.35rem;
}

.moves button { min-height: 2.75rem }

.print { flex: none }

.alert {
  margin: 0;
  padding: 0.4rem 0.6rem;
}

ol {
  flex: 1 1 auto;
  min-height: 3rem;
  margin: 0;
  padding: 0;
  overflow-y: auto;
  scrollbar-width: thin;
  border-block: 1px solid var(--rule);
  list-style: none;
}

li { margin: 0 }

li button {
  display: grid;
  grid-template-columns: minmax(1.5rem, auto) 1rem minmax(0, 1fr);
  align-items: center;
  gap: 0.5rem;
  width: 100%;
  padding: 0.3rem 0.4rem;
  border-radius: 0.4rem;
  outline-offset: -2px;
  font-size: 0.85rem;
  text-align: start;
}

li button:hover { background: var(--highlight) }

li button[aria-current="step"] { background: #f3e2b3 }

li :global(.bobbin) { border-block-width: 0.15em }

li small {
  display: block;
  font-size: 0.75rem;
}

.ordinal {
  text-align: end;
  font-variant-numeric: tabular-nums;
}

@media (forced-colors: active) {
  li button[aria-current="step"] { background: Highlight }

  li button[aria-current="step"] .muted { color: inherit }
}
