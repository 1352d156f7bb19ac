@import "stet/look";

@palette { color: #d63c28; gray: cool }

:root {
  --night: #141a33;
  --panel: #1f2747;
  --panel-edge: #39436f;
  --moonlight: #f1ecdf;
  --dim: #aab2d4;
  --paper: #fbf2dc;
  --ink: #33261f;
  --brass: #e0ac4f;
  --tomato: #f0503c;
  --cheese: #ffcb2e;
  --pickle: #6dbb45;
  --toast: #f8ead0;
  --font-heading: Rockwell, "Roboto Slab", "DejaVu Serif", Georgia, serif;
  --font-typed: "Courier Prime", "Courier New", "Liberation Mono", monospace;
}

html, body, .dark {
  background: var(--night);
  color: var(--moonlight);
}

dialog {
  border: 1px solid var(--panel-edge);
  background: var(--panel);
  color: var(--moonlight);
}

/* The side panels grow with the building on a large screen. */
@media (width >= 1700px) and (height >= 900px) {
  html { font-size: 125% }
}
