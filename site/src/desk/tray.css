.tray { display: grid; gap: 0.5rem; padding: 0.7rem; border-radius: 12px; background: var(--panel) }
.tools { display: grid; grid-template-columns: repeat(4, minmax(0, 1fr)); gap: 2px }

.tool {
  display: grid;
  justify-items: center;
  gap: 2px;
  padding: 5px 2px 2px;
  border-radius: 8px;
  font-size: 0.8rem;
  color: var(--dim);
}
.tool:hover { background: var(--panel-edge) }
.tool[aria-pressed="true"] { background: var(--paper); color: var(--ink); font-weight: 600 }
.tool > svg, .wrench { width: min(100%, 3rem); height: auto; aspect-ratio: 1 }
.wrench {
  display: grid;
  place-items: center;
  border-radius: 5px;
  background: #59659b;
  color: #fff;
  font-size: 1.4rem;
}

p { margin: 0; font-size: 0.875rem; line-height: 1.35 }
.purpose { color: var(--dim); font-style: italic; text-align: center }
.report {
  min-height: 3.3rem;
  align-content: center;
  padding: 0.4rem 0.6rem;
  border-radius: 8px;
  background: var(--night);
}
.report.refused { background: #5a1f26; color: #ffe0da }

.levers { display: grid; grid-template-columns: auto 1fr auto; gap: 0.4rem }
.levers .lever { background: var(--panel-edge) }

@media (width < 720px) {
  .tools { grid-template-columns: repeat(7, minmax(0, 1fr)); gap: 0 }
  .tool { font-size: 0.68rem }
  .tray { gap: 0.35rem; padding: 0.4rem }
  p { order: 1 }
}

@media (forced-colors: active) {
  .tool[aria-pressed="true"] { background: Highlight; color: HighlightText }
}
