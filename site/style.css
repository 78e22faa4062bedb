@import "stet/look";

@palette { color: #9c2f45; gray: warm }

:root {
  --font-heading: "Iowan Old Style", "Palatino Linotype", Palatino, Georgia, "Liberation Serif", serif;
  --felt: #1c3034;
  --chalk: #f4ecd9;
  --brass: #e6c474;
}

body {
  background: radial-gradient(ellipse at 40% 35%, #2f4c4f, var(--felt) 65%, #142326) fixed var(--felt);
}

/* The hoop is on the left, and everything else is in a column beside it. */
.workroom {
  display: grid;
  grid-template: "stage title" auto "stage panel" 1fr / minmax(0, 1fr) 23.5rem;
  gap: 1rem 2rem;
  max-width: 100rem;
  min-height: 100dvh;
  margin-inline: auto;
  padding: 1.25rem 2rem;
}

.workroom > header {
  grid-area: title;
  color: var(--chalk);
}

h1 {
  font-size: 1.85rem;
  font-weight: 400;
  line-height: 1.15;
}

h1 em { color: var(--brass) }

.workroom > header p {
  margin-top: 0.4rem;
  color: #bfcfc8;
  font-size: 0.9rem;
}

.stage {
  grid-area: stage;
  position: sticky;
  top: 1.25rem;
  display: grid;
  place-items: center;
  height: calc(100dvh - 2.5rem);
  container-type: size;
}

@media (max-width: 56rem) {
  .workroom {
    grid-template: "title" auto "stage" auto "panel" 1fr / minmax(0, 1fr);
    max-width: 42rem;
    padding: 1rem 0.75rem;
  }

  h1 { font-size: 1.55rem }

  .stage {
    position: relative;
    top: 0;
    height: auto;
    container-type: inline-size;
  }
}
