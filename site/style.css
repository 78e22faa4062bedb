@import "stet/look";

@palette { color: #9c2f45; gray: warm }

:root {
  --font-heading: "Iowan Old Style", "Palatino Linotype", Palatino, Georgia, "Liberation Serif", serif;
  --felt: #1c3034;
  --chalk: #f4ecd9;
  --paper: #fbf6ea;
  --rule: #ddd0b5;
  --highlight: #f1e8d4;
  --brass: #e6c474;
}

body { background: var(--felt) }

/* The hoop is on the left, and everything else is in a column beside it. */
.workroom {
  display: grid;
  grid-template: "stage title" auto "stage panel" minmax(0, 1fr) / minmax(0, 1fr) 23.5rem;
  gap: 1rem 2rem;
  height: 100dvh;
  min-height: 30rem;
  padding: 1.25rem max(2rem, 50vw - 48rem);
  overflow: clip;
  background: radial-gradient(ellipse at 38% 40%, #325053, var(--felt) 70%);
}

.workroom > header {
  grid-area: title;
  color: var(--chalk);
}

h1 {
  font-size: 1.85rem;
  font-weight: 400;
  line-height: 1.15;
}

h1 em { color: var(--brass) }

.workroom > header p {
  margin-top: 0.4rem;
  color: #bfcfc8;
  font-size: 0.9rem;
}

.workroom > header .alert {
  display: flex;
  align-items: center;
  justify-content: space-between;
  margin-top: 0.75rem;
  background: var(--paper);
  color: var(--foreground);
}

/* A card with a running stitch round its edge. The border keeps what scrolls off the stitch. */
.panel {
  grid-area: panel;
  align-self: start;
  display: grid;
  grid-template-columns: minmax(0, 1fr);
  grid-auto-rows: max-content;
  gap: 1rem;
  max-height: 100%;
  padding: 0.5rem 1.4rem;
  overflow-y: auto;
  scrollbar-width: thin;
  scrollbar-color: var(--rule) transparent;
  border-block: 0.75rem solid transparent;
  border-radius: 0.8rem;
  outline: 1.5px dashed #d2bf98;
  outline-offset: -0.5rem;
  background: var(--paper);
  box-shadow: 0.3rem 0.6rem 1.6rem rgb(0 0 0 / 0.35);
}

.panel section {
  display: grid;
  grid-template-columns: minmax(0, 1fr);
  gap: 0.45rem;
}

.panel section[hidden] { display: none }

.panel h2 {
  display: flex;
  align-items: baseline;
  justify-content: space-between;
  margin: 0;
  font: 1.25rem var(--font-heading);
}

.panel h2 small {
  color: var(--muted-foreground);
  font: 0.82rem var(--font-sans);
}

.panel p { font-size: 0.82rem }

.stepping .panel { grid-template-rows: minmax(0, 1fr) }

@media (max-width: 56rem) {
  .workroom {
    grid-template: "title" auto "stage" auto "panel" 1fr / minmax(0, 1fr);
    height: auto;
    min-height: 100dvh;
    padding: 1rem max(0.75rem, 50vw - 20rem);
  }

  h1 { font-size: 1.55rem }
}

/* On a small screen, the hoop and the steps fill the window, so that they're in view together. */
@media (max-width: 56rem), (max-height: 30rem) {
  .workroom.stepping {
    gap: 0 0.75rem;
    height: 100dvh;
    min-height: 0;
    padding: 0.5rem 0.75rem;
  }

  .stepping > header :is(h1, p) { display: none }

  .workroom.stepping > header .alert { margin-block: 0 0.5rem }

  .stepping .panel {
    padding: 0.3rem 1rem;
    border-block-width: 0.6rem;
  }
}

@media (max-width: 56rem) and (orientation: portrait) {
  .workroom.stepping {
    grid-template:
      "title" auto
      "stage" min(100vw + 2.25rem, 100dvh - 19rem) "." 0.5rem
      "panel" minmax(0, 1fr) / minmax(0, 1fr);
  }
}

@media (max-width: 56rem) and (orientation: landscape) {
  .workroom.stepping {
    grid-template: "stage title" auto "stage panel" minmax(0, 1fr) / minmax(0, 1fr) 18rem;
  }
}

@page { margin: 12mm }

@media print {
  html:has(.stepping),
  body:has(.stepping) { background: white }

  .workroom.stepping {
    display: block;
    height: auto;
    padding: 0;
    overflow: visible;
    background: none;
  }

  .workroom.stepping > :not(.printout) { display: none }
}
