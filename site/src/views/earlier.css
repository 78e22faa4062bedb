.pieces {
  display: grid;
  grid-template-columns: repeat(3, minmax(0, 1fr));
  gap: 0.35rem;
  margin: 0;
  padding: 0;
  list-style: none;
}

.pieces li {
  position: relative;
  display: grid;
  aspect-ratio: 1;
  margin: 0;
  border: 1px solid var(--rule);
  border-radius: 0.5rem;
}

.pick {
  display: block;
  padding: 0.2rem;
  border-radius: inherit;
}

/* A round hoop leaves the corner free. */
.remove {
  position: absolute;
  top: 0;
  right: 0;
  display: grid;
  place-items: center;
  width: 1.6rem;
  height: 1.6rem;
  border-radius: inherit;
  color: var(--muted-foreground);
}

.pick:hover,
.remove:hover { background: var(--highlight) }

.pick :global(canvas) {
  display: block;
  width: 100%;
  aspect-ratio: 1;
}

.unread {
  place-self: center;
  padding: 0.4rem;
  text-align: center;
}
