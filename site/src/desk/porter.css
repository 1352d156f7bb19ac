/* The bell is a brass plate. It's still readable when it can't be rung, since it has the count. */
.bell {
  width: 100%;
  border: 1px solid #8a6420;
  background: linear-gradient(#f0c877, var(--brass));
  color: var(--ink);
  font-weight: 600;
}
.bell:hover { filter: brightness(1.08) }
.bell:disabled {
  border-color: var(--panel-edge);
  background: var(--panel);
  color: var(--dim);
  opacity: 1;
  filter: none;
}
.bell small { margin-inline-start: auto; font: bold 0.8rem var(--font-typed); color: inherit }

/* The list is a green baize board of luggage tags, which scrolls if the window is too short. */
.porter {
  display: grid;
  grid-template-rows: auto minmax(0, 1fr);
  border: 2px solid var(--brass);
  border-radius: 8px;
  background: #1f4a3d;
  outline-offset: 1px;
}

header {
  display: grid;
  grid-template-columns: 2.9rem 1fr;
  align-content: center;
  gap: 0 0.5rem;
  padding: 0.35rem 0.45rem 0.1rem;
}
.portrait {
  grid-row: span 2;
  align-self: center;
  border-radius: 50%;
  stroke: var(--ink);
  stroke-width: 1.3;
  stroke-linejoin: round;
  stroke-linecap: round;
}
h2 { margin: 0; font: bold 0.85rem / 1.1rem var(--font-heading); color: var(--cheese) }
p { margin: 0; font: 0.76rem / 0.9rem var(--font-typed) }

ol {
  display: grid;
  grid-template-columns: repeat(3, minmax(0, 1fr));
  gap: 0.25rem;
  margin: 0;
  padding: 0.5rem 0.4rem;
  overflow: hidden auto;
  scrollbar-width: thin;
  list-style: none;
}
li { display: grid; margin: 0 }

.tag {
  position: relative;
  display: grid;
  grid-template: 1fr 1fr / 1.9rem 1fr;
  gap: 0 0.2rem;
  min-height: 2.3rem;
  padding: 0.1rem 0 0.1rem 0.2rem;
  border-radius: 0.6rem 3px 3px 0.6rem;
  background: #ecd9ab;
  color: var(--ink);
  font-size: 0.72rem;
  line-height: 0.85rem;
  text-align: start;
  white-space: nowrap;
  touch-action: manipulation;
  scroll-margin: 0.6rem;
}
.tag:hover { background: var(--paper) }
.tag:focus-visible { z-index: 2; outline: 2px solid #fff; outline-offset: 1px }
.tag :global(svg) { grid-area: 1 / 1 / 3; align-self: center; width: 100% }
.crumbs { align-self: end; font-weight: 600 }

.yours { background: #f7d9b8; box-shadow: inset 0 0 0 2px #27701f }
.picked { z-index: 1; background: #fff; box-shadow: 0 0 0 2px var(--cheese) }

.mark, .place {
  position: absolute;
  right: 0.1rem;
  padding: 0 0.25rem;
  border-radius: 3px;
  font-size: 0.68rem;
  font-weight: 600;
  line-height: 0.8rem;
}
.mark { top: -0.5rem; background: #27701f; color: #fff }
.place { bottom: -0.55rem; background: var(--cheese) }

@media (width < 1080px) {
  ol { grid-template-columns: repeat(auto-fill, minmax(6.2rem, 1fr)) }
}

@media (pointer: coarse) {
  .tag { min-height: 2.75rem }
}

@media (forced-colors: active) {
  .picked { outline: 3px solid Highlight; outline-offset: -2px }
  .tag:focus-visible { outline-style: dashed }
}
