main {
  display: grid;
  /* The scene is as large as the window's height allows. */
  grid-template-columns: 19rem minmax(0, max(30rem, (100dvh - 1.5rem) * 730 / 810)) 19rem;
  justify-content: center;
  align-items: start;
  gap: 0.75rem;
  padding: 0.75rem;
}

.your-side { display: grid; gap: 0.75rem }

/* In a short window you scroll down to the bell, and this stays in sight. */
.their-side {
  position: sticky;
  top: 0.75rem;
  display: flex;
  flex-direction: column;
  gap: 0.5rem;
  height: max(36rem, 100dvh - 1.5rem);
}
.spike-place { display: grid; grid-template-rows: minmax(0, 1fr); flex: 1 0 auto }

/* The porter's list takes its room from the older slips. Then it scrolls, but keeps a whole row. */
.porter-place { display: grid; grid-template-rows: minmax(0, 1fr); min-height: 0 }
.porter-place:has(:global(ol)) { min-height: 7rem }

h1 {
  margin: 0;
  font: bold 1.45rem / 2.25rem var(--font-heading);
  color: var(--cheese);
  white-space: nowrap;
}
h1 small { font-size: 0.62em; font-style: italic; font-weight: normal; color: var(--moonlight) }

/* On a tablet, the slips and the notes go under the rest. */
@media (width < 1080px) {
  main { grid-template-columns: 19rem minmax(0, 42rem) }
  .their-side {
    position: static;
    display: grid;
    grid-column: 1 / -1;
    grid-template-columns: 1fr 21rem;
    height: auto;
  }
  .spike-place { height: 19rem }
  .porter-place { order: -1; grid-column: 1 / -1 }
  .switches-place { order: 1; grid-column: 1 / -1 }
}

/* On a phone, all that a move needs is together, under the newest slip. */
@media (width < 720px) {
  main { grid-template-columns: minmax(0, 30rem); gap: 0.4rem; padding: 0.4rem }
  .your-side, .their-side { display: contents }
  h1 { text-align: center }
  .spike-place { order: 1; height: 8.5rem }
  .ticket-place { order: 2 }
  .scene-place { order: 3 }
  .tray-place, .take-back-place { order: 4 }
  .bell-place { order: 5 }
  .porter-place { order: 6 }
  .notes-place { order: 7 }
  .switches-place { order: 8; justify-self: center }
}
