.hoop {
  position: relative;
  width: min(100cqw, 100cqh);
  aspect-ratio: 1;
  perspective: 2240px;
}

.turntable {
  position: absolute;
  inset: 0;
  transform-style: preserve-3d;
  transition: rotate cubic-bezier(0.5, 0, 0.2, 1);
  rotate: y 0deg;
}

.turntable.flipped { rotate: y 180deg }

.rim {
  position: absolute;
  inset: 4.3%;
  border: 0.6rem solid #a9773f;
  border-radius: 50%;
  pointer-events: none;
}

@media (prefers-reduced-motion: reduce) {
  .turntable { transition-property: none }
}
