.stage {
  grid-area: stage;
  position: relative;
  display: grid;
  place-items: center;
  container-type: size;
}

.corner {
  position: absolute;
  display: flex;
  gap: 0.4rem;
}

.top { top: 0 }
.bottom { bottom: 0 }
.left { left: 0 }
.right { right: 0 }

.corner button {
  height: 2.75rem;
  padding-inline: 1.05rem;
  border: 1px solid rgb(244 236 217 / 0.25);
  border-radius: 2rem;
  background: rgb(12 24 27 / 0.35);
  color: var(--chalk);
  font-size: 0.92rem;
}

.corner button:hover:enabled { background: rgb(244 236 217 / 0.16) }

.corner button:focus-visible { outline: 2px solid var(--chalk) }

.corner .round {
  width: 2.75rem;
  padding: 0;
}

.corner .flip {
  border: 0;
  background: var(--brass);
  color: #2b2008;
  font-weight: 600;
  box-shadow: 0 0.25rem 0.8rem rgb(0 0 0 / 0.35);
}

.corner .flip:hover:enabled { background: #f3d78f }

@media (max-width: 56rem) {
  .stage {
    padding-block: 1.25rem 2.5rem;
    container-type: inline-size;
  }

  :global(.stepping) .stage { container-type: size }
}
