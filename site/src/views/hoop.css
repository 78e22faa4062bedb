.hoop {
  position: relative;
  width: min(100cqw, 100cqh);
  aspect-ratio: 1;
}

.face,
.face :global(canvas) {
  position: absolute;
  inset: 0;
  width: 100%;
  height: 100%;
}

/* The hoop's shadow on the table. */
.face::before {
  content: "";
  position: absolute;
  inset: 4.4%;
  border-radius: 50%;
  box-shadow: 0.6rem 1.1rem 2.2rem rgb(0 0 0 / 0.5), 0.15rem 0.3rem 0.4rem rgb(0 0 0 / 0.4);
}

.front {
  cursor: crosshair;
  touch-action: none;
  user-select: none;
}
