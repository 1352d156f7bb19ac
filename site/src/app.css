main {
  display: grid;
  /* The scene is as large as the window's height allows. */
  grid-template-columns: 19rem minmax(0, max(30rem, (100dvh - 1.5rem) * 730 / 810)) 19rem;
  justify-content: center;
  align-items: start;
  gap: 0.75rem;
  padding: 0.75rem;
}

.your-side { display: grid; gap: 0.75rem }

.their-side { display: flex; flex-direction: column; gap: 0.5rem; height: max(36rem, 100dvh - 1.5rem) }
.spike-place { flex: 1; min-height: 0 }

h1 { margin: 0; font: bold 1.45rem / 2.25rem var(--font-heading); color: var(--cheese); white-space: nowrap }
h1 small { font-size: 0.62em; font-style: italic; font-weight: normal; color: var(--moonlight) }
