.printout {
  color: black;
  font-size: 10pt;
}

@media screen {
  .printout { display: none }
}

.tracing {
  margin: 0;
  text-align: center;
  break-after: page;
}

.tracing svg {
  display: block;
  width: 140mm;
  max-width: none;
  height: 150mm;
  margin-inline: auto;
}

figcaption { color: inherit }

/* Widths inside a picture are in the cloth's tenths of a millimeter. */
.rim,
.lines {
  fill: none;
  stroke: black;
  stroke-linecap: round;
  stroke-width: 2;
}
