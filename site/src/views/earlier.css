.pieces {
  display: grid;
  grid-template-columns: repeat(3, minmax(0, 1fr));
  gap: 0.35rem;
  margin: 0;
  padding: 0;
  list-style: none;
}

.pieces li {
  position: relative;
  display: grid;
  aspect-ratio: 1;
  margin: 0;
  border: 1px solid var(--rule);
  border-radius: 0.5rem;
}

.pick {
  display: block;
  padding: 0.2rem;
  border-radius: inherit;
}

.pick:hover { background: var(--highlight) }

.pick :global(canvas) {
  display: block;
  width: 100%;
  aspect-ratio: 1;
}

.unread {
  place-self: center;
  padding: 0.4rem;
  text-align: center;
}
