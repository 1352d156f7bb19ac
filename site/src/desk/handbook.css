.invitation { width: min(28rem, 100% - 1.5rem) }
.handbook { width: min(44rem, 100% - 1.5rem); max-width: none }

.contents { display: grid; gap: 0.9rem; font-size: 0.92rem }
h2 { margin: 0; font: bold 1.35rem / 1.2 var(--font-heading); color: var(--cheese); outline: none }
p, ol, ul, li { margin: 0; color: inherit }
ol { display: grid; gap: 0.3rem; padding-inline-start: 1.3rem }
strong, li::marker { color: var(--cheese); font-weight: bold }

.goal { display: grid; grid-template-columns: 5.5rem 1fr; align-items: center; gap: 1rem }

.tiles {
  display: grid;
  grid-template-columns: repeat(auto-fit, minmax(12rem, 1fr));
  gap: 0.75rem;
  padding: 0;
  font-size: 0.82rem;
}
.tiles li { display: grid; grid-template-columns: 3.5rem 1fr; align-items: center; gap: 0.6rem }
