.face,
.face :global(canvas) {
  position: absolute;
  inset: 0;
  width: 100%;
  height: 100%;
}

/* Each face is lifted clear of the rim, and shrunk by as much as that makes it seem to grow. */
.face {
  backface-visibility: hidden;
  user-select: none;
}

.front { transform: translateZ(14px) scale(0.99375) }

.drawable {
  cursor: crosshair;
  touch-action: none;
}

.back { transform: rotateY(180deg) translateZ(14px) scale(0.99375) }

/* The hoop's shadow on the table. */
.face::before {
  content: "";
  position: absolute;
  inset: 4.4%;
  border-radius: 50%;
  box-shadow: 0.6rem 1.1rem 2.2rem rgb(0 0 0 / 0.5), 0.15rem 0.3rem 0.4rem rgb(0 0 0 / 0.4);
}

.silhouettes { opacity: 0.2 }

/* The current step is painted again among the guides, so only the earlier ones fade. */
.faded .threads { opacity: 0.55 }
