.score { display: flex; justify-content: space-between; font-size: 0.9rem; font-weight: 600 }
.points { display: flex; align-items: center; gap: 0.35rem }
.basement { flex-direction: row-reverse }

/* You score in tomatoes, and the basement in cheese. */
i { width: 1.1rem; height: 1.1rem; background: var(--panel-edge) }
.you i { border-radius: 50% }
.you .won { background: var(--tomato) }
.basement i { clip-path: polygon(50% 4%, 100% 96%, 0 96%) }
.basement .won { background: var(--cheese) }

.outcome { width: min(27rem, 100% - 1.5rem) }
h2 {
  margin: 0;
  font: bold 1.5rem / 1.2 var(--font-heading);
  color: var(--cheese);
  text-align: center;
}

.orders { display: grid; grid-template-columns: 1fr 1fr; gap: 0.75rem }
figure {
  display: grid;
  justify-items: center;
  margin: 0;
  padding: 0.75rem 0.25rem 0.5rem;
  border-radius: 12px;
  background: var(--panel-edge);
}
figure :global(svg) { width: 6rem }
figure.winner { background: var(--paper); color: var(--ink); box-shadow: 0 0 0 3px var(--brass) }
figcaption { display: grid; font-size: 0.85rem; color: inherit; text-align: center }

@media (prefers-reduced-motion: no-preference) {
  .winner :global(svg) { animation: hop 0.35s 6 alternate ease-out }
}

@keyframes hop { to { translate: 0 -0.5rem; rotate: 3deg } }

/* Contrast themes drop backgrounds and shadows, so a round is an outline until it's won. */
@media (forced-colors: active) {
  i { border: 2px solid }
  .basement i { clip-path: none }
  .points .won { background: CanvasText }
  figure.winner { outline: 3px solid }
}
