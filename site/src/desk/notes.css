.notes {
  padding: 0.55rem 0.7rem;
  border-top: 0.5rem solid #9c2a19;
  border-radius: 4px;
  background: #fdf3b8;
  color: var(--ink);
}
h2 { margin: 0 0 0.35rem; font: italic bold 0.95rem var(--font-heading); color: inherit }

ol {
  display: grid;
  grid-template-columns: repeat(8, minmax(0, 1fr));
  gap: 3px;
  margin: 0;
  padding: 0;
  list-style: none;
}
li {
  display: grid;
  margin: 0;
  padding: 2px 2px 0;
  border-radius: 9px;
  font-size: 0.7rem;
  text-align: center;
}
.ruled-out { opacity: 0.4; filter: saturate(0.6) }
.exposed { background: #fff; box-shadow: 0 0 0 1.5px #d63c28 }

.risk { min-height: 2.2rem; margin: 0.45rem 0 0; font-size: 0.82rem; line-height: 1.1rem }
strong { color: #9c2a19 }

@media (forced-colors: active) {
  .exposed { outline: 2px solid; outline-offset: -1px }
  .ruled-out { opacity: 1 }
  .ruled-out :global(svg) { opacity: 0.4 }
}
