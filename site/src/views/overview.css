.question { display: grid; gap: 1rem; padding-top: 1rem; border-top: 0 }
h1 { margin: 0; font-size: clamp(1.8rem, 5vw, 3.2rem); line-height: 1.3 }
h1 select {
  display: inline-block;
  field-sizing: content;
  width: auto;
  max-width: 100%;
  height: auto;
  padding-block: 0;
  padding-inline: 0.1em 2.1rem;
  border: 0;
  border-bottom: 2px solid var(--primary-text);
  border-radius: 0;
  background-color: transparent;
  box-shadow: none;
  font: inherit;
  vertical-align: baseline;
  cursor: pointer;
}
.next { justify-self: start; margin: 0 }
h1 option { font: 1rem var(--font-sans); background: var(--card) }

.family-cards {
  display: grid;
  grid-template-columns: repeat(auto-fill, minmax(min(18rem, 100%), 1fr));
  gap: 1rem;
  padding: 0;
  list-style: none;
}
.family-card { position: relative; display: flex; flex-direction: column; gap: 0.3rem; margin: 0 }
.family-card:hover { border-color: var(--foreground) }
.family-card :is(h3, p) { margin: 0 }
.family-card h3 { font-size: 1.5rem; overflow-wrap: anywhere }
.family-card a { color: inherit; text-decoration: none }
.family-card a::after { content: ""; position: absolute; inset: 0 }
.styles, .claims, .promises, .legend { font-size: 0.875rem }
.family-card .count { margin-top: auto; padding-top: 0.4rem }
.count strong { font: 500 2rem var(--serif) }
.claims, .promises { display: flex; gap: 0.35rem; align-items: center; overflow-wrap: anywhere }

.waffle { position: relative; display: flex; flex-wrap: wrap; gap: 3px; margin-bottom: 0.6rem }
.dot { display: inline-block; width: 0.8rem; height: 0.8rem; border-radius: 2px; background: var(--tone) }
.dot[data-standing=needs_reader] { border-radius: 50% }
.dot[data-standing=needs_positioning] { border-radius: 0 70% 0 0 }
.dot[data-standing=needs_characters] { background: none; border: 1px solid var(--input) }
.legend { display: flex; flex-wrap: wrap; gap: 0.3rem 1.25rem; padding: 0; list-style: none; color: var(--muted-foreground) }
.legend li { display: flex; gap: 0.4rem; align-items: center; margin: 0 }
