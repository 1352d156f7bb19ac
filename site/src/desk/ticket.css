.ticket {
  padding: 0.6rem 0.7rem 0.45rem;
  border-radius: 4px;
  background: var(--paper);
  color: var(--ink);
}

.stacks {
  display: grid;
  grid-template-columns: 1fr 0.9rem 1fr 0.9rem 1fr;
  max-width: 18rem;
  margin: auto;
}
figure {
  display: grid;
  grid-template: 1.3rem 1fr / minmax(0, 1fr);
  margin: 0;
  padding: 0.25rem 0.3rem;
  border-radius: 6px;
}
figcaption {
  justify-self: center;
  margin: 0;
  font-size: 0.8rem;
  font-weight: 600;
  color: inherit;
  white-space: nowrap;
}
#order { background: #f7d9b8; color: #9c2a19 }

.blank {
  display: grid;
  place-items: center;
  border: 2px dashed #cdbb94;
  border-radius: 8px;
  font-size: 1.6rem;
  color: #8b7048;
}
.arrow { align-self: center; padding-top: 1.3rem; color: #8b7048 }
.matches {
  display: grid;
  grid-template-rows: repeat(4, 1fr);
  padding: 1.8rem 0 0.4rem;
}
/* A mark has no height of its own, so the sandwiches beside it set the height of its row. */
.match { display: grid; place-content: center }
.match::before {
  content: "=";
  font-size: 1.2rem;
  line-height: 0;
  font-weight: bold;
  color: #27701f;
}

.appraisal {
  min-height: 1.6rem;
  margin: 0.35rem 0;
  border-radius: 4px;
  font: bold 0.82rem / 1.6rem var(--font-typed);
  text-align: center;
}
.appraisal.exact { background: #27701f; color: #fff }

.tallies {
  display: flex;
  justify-content: space-between;
  margin: 0;
  padding: 0.35rem 0 0;
  border-top: 1px dashed #b8a378;
  list-style: none;
  font-size: 0.78rem;
}
.tallies li { margin: 0 }

@media (width < 720px) {
  .ticket { padding-top: 0.3rem }
  .stacks { max-width: 15rem }
  figure { padding-inline: 0.7rem }
  .appraisal { margin: 0.1rem 0 }
}
