.printout {
  color: black;
  font-size: 10pt;
}

@media screen {
  .printout { display: none }
}

.tracing {
  margin: 0;
  text-align: center;
  break-after: page;
}

.tracing svg {
  display: block;
  width: 140mm;
  max-width: none;
  height: 150mm;
  margin-inline: auto;
}

figcaption { color: inherit }

/* Widths inside a picture are in the cloth's tenths of a millimeter. */
.rim,
.lines,
.first-hole {
  fill: none;
  stroke: black;
  stroke-linecap: round;
  stroke-width: 1.5;
}

.map .rim { stroke-width: 6 }

.map .lines { stroke-width: 12 }

.first-hole {
  stroke: #c4001a;
  stroke-width: 14;
}

h2 {
  margin: 0;
  font-size: 14pt;
}

h2,
.legend { break-after: avoid }

.figures {
  max-width: 120mm;
  margin-block: 2mm;
  border: 0;
  background: none;
}

.figures :global(:is(th, td)) {
  height: auto;
  padding: 0.3mm 2mm;
  background: none;
  color: inherit;
}

.figures :global(tr) { --row-background: transparent }

ul,
ol {
  margin: 0;
  padding: 0;
  list-style: none;
  orphans: 1;
  widows: 1;
}

li { margin: 0 }

.choices { margin-block: 3mm 5mm }

.shapes {
  display: block;
  height: 0;
}

/* A browser that ignores break-inside still won't split a box that's inline. */
ol li {
  display: inline-flex;
  align-items: center;
  gap: 2mm;
  width: 50%;
  padding-block: 0.5mm;
  vertical-align: top;
  break-inside: avoid;
}

.map {
  flex: none;
  width: 34mm;
  height: 34mm;
}
