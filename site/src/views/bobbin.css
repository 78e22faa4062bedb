.bobbin {
  position: relative;
  display: block;
  aspect-ratio: 1 / 1.1;
  border-block: 0.3em solid #dccdad;
  border-radius: 0.25em;

  /* Its color is all that it has to say, so high contrast mustn't replace that. */
  forced-color-adjust: none;
}

.bobbin::before {
  content: "";
  position: absolute;
  inset: 0 7%;
  border-radius: 14% / 22%;
  background:
    linear-gradient(90deg, rgb(0 0 0 / 0.25), transparent 20%, rgb(255 255 255 / 0.34) 38%, transparent 62%, rgb(0 0 0 / 0.28)),
    repeating-linear-gradient(176deg, transparent 0 2px, rgb(0 0 0 / 0.13) 2.5px 3px, transparent 3.5px),
    currentColor;
  box-shadow: 0 1px 2px rgb(50 30 10 / 0.4);
}
