/* The slips ask for just the newest one's height. Its words are set again here, unseen, with room
   for its heading, its margins and the fade below it. */
.frame { position: relative }
.frame::before {
  content: attr(data-newest);
  display: block;
  padding: 2.25rem 1.1rem 1.8rem;
  overflow: hidden;
  scrollbar-gutter: stable;
  scrollbar-width: thin;
  font: 0.86rem / 1.3 var(--font-typed);
  visibility: hidden;
}

.spike {
  position: absolute;
  inset: 0;
  display: grid;
  align-content: start;
  gap: 0.6rem;
  padding: 0.25rem 0.35rem 1.2rem;
  overflow: hidden auto;
  overflow-anchor: none;
  scrollbar-width: thin;
  scrollbar-color: var(--panel-edge) transparent;
  mask: linear-gradient(to top, transparent, #000 1.2rem);
}

.slip {
  padding: 0.5rem 0.75rem 0.6rem;
  background: #e3efd8;
  color: var(--ink);
  font-family: var(--font-typed);
  text-align: start;
  box-shadow: 0 2px 6px #0006;
  rotate: -0.7deg;
  animation: arrive 0.5s cubic-bezier(0.2, 1.3, 0.5, 1);
}
.slip:nth-last-child(even) { rotate: 0.8deg }
.slip.pink { background: #fbd9d5 }
.spike .slip:nth-child(n + 3) { filter: brightness(0.78) }

header {
  display: flex;
  justify-content: space-between;
  border-bottom: 1px solid #33261f55;
  font-size: 0.7rem;
  text-transform: uppercase;
}
.stamp { font-weight: bold; color: #9c2a19 }
p { margin: 0.35rem 0 0; font-size: 0.86rem; line-height: 1.3; color: inherit }
strong { font-weight: bold }

@keyframes arrive { from { translate: 0 3rem; scale: 0.3 1; opacity: 0 } }

@media (prefers-reduced-motion: reduce) {
  .slip { animation: none }
}
