.styles {
  display: grid;
  grid-template-columns: repeat(auto-fill, minmax(min(17rem, 100%), 1fr));
  gap: 1rem;
  margin: 0;
  padding: 0;
  list-style: none;
}
.card { display: grid; gap: 0.4rem; margin: 0 }
.specimen { font-size: 4.5rem; line-height: 1.25 }
h3 { margin: 0; font-size: 1.3rem; overflow-wrap: anywhere }
.figures { margin: 0 0 0.4rem }
.card > .row { --gap: 0.25rem; margin-top: 0.4rem }
.left-out { border-style: dashed; background: none }
.left-out .specimen { opacity: 0.3 }
