/* A slip's measurements, which the slips and the hidden copy below both go by. */
.frame, .slip {
  --slip-top: 0.5rem;
  --slip-side: 0.75rem;
  --slip-bottom: 0.6rem;
  --heading-size: 0.7rem;
  --under-heading: 0.35rem;
  --slip-font: var(--font-typed);
  --words-size: 0.86rem;
  --words-leading: 1.3;
}

/* And the space round the slips, at the bottom of which they fade out. */
.frame { --spike-top: 0.25rem; --spike-side: 0.35rem; --fade: 1.2rem; position: relative }

/* The slips lie over their frame and scroll, so they ask the page for no height. This hidden copy
   of the newest one's words asks for just enough to show that slip whole. */
.frame::before {
  /* This is a line of the heading and its rule, with a little to spare. */
  --heading-height: calc(1.5 * var(--heading-size) + 0.1rem);

  content: attr(data-newest);
  display: block;
  padding:
    calc(var(--spike-top) + var(--slip-top) + var(--heading-height) + var(--under-heading))
    calc(var(--spike-side) + var(--slip-side))
    calc(var(--slip-bottom) + var(--fade));
  overflow: hidden;
  scrollbar-gutter: stable;
  scrollbar-width: thin;
  font: var(--words-size) / var(--words-leading) var(--slip-font);
  visibility: hidden;
}

.spike {
  position: absolute;
  inset: 0;
  display: grid;
  align-content: start;
  gap: 0.6rem;
  padding: var(--spike-top) var(--spike-side) var(--fade);
  overflow: hidden auto;
  overflow-anchor: none;
  scrollbar-width: thin;
  scrollbar-color: var(--panel-edge) transparent;
  mask: linear-gradient(to top, transparent, #000 var(--fade));
}

.slip {
  padding: var(--slip-top) var(--slip-side) var(--slip-bottom);
  background: #e3efd8;
  color: var(--ink);
  font-family: var(--slip-font);
  text-align: start;
  box-shadow: 0 2px 6px #0006;
  rotate: -0.7deg;
  animation: arrive 0.5s cubic-bezier(0.2, 1.3, 0.5, 1);
}
.slip:nth-last-child(even) { rotate: 0.8deg }
.slip.pink { background: #fbd9d5 }
.spike .slip:nth-child(n + 3) { filter: brightness(0.78) }

header {
  display: flex;
  justify-content: space-between;
  border-bottom: 1px solid #33261f55;
  font-size: var(--heading-size);
  text-transform: uppercase;
}
.stamp { font-weight: bold; color: #9c2a19 }
p {
  margin: var(--under-heading) 0 0;
  font-size: var(--words-size);
  line-height: var(--words-leading);
  color: inherit;
}
strong { font-weight: bold }

@keyframes arrive { from { translate: 0 3rem; scale: 0.3 1; opacity: 0 } }

@media (prefers-reduced-motion: reduce) {
  .slip { animation: none }
}
