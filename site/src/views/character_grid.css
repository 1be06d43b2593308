.groups { display: grid; gap: 1.25rem }
header { display: flex; gap: 0.6rem; align-items: baseline; margin-bottom: 0.35rem }
header button { margin-inline-start: auto }
h3 { margin: 0; font-size: 1.15rem }
.group-size { font-size: 0.85rem; white-space: nowrap }

.cells { display: grid; grid-template-columns: repeat(auto-fill, minmax(2.6rem, 1fr)); gap: 1px; padding: 1px }
.cells + button { margin-top: 0.5rem }
.cell {
  display: grid;
  place-items: center;
  height: 2.8rem;
  padding: 0;
  overflow: hidden;
  border-radius: 0;
  background: var(--card);
  box-shadow: 0 0 0 1px var(--border);
  font-size: 1.45rem;
}
.cell:hover { background: var(--muted) }
.cell.partial { background-image: linear-gradient(225deg, var(--loose) 0.4rem, transparent 0.4rem) }

/* A line through a cut character would turn o into ø, so it's hatched instead. */
.cell[aria-pressed=true] {
  color: color-mix(in srgb, var(--bad) 70%, transparent);
  background: repeating-linear-gradient(135deg, transparent 0 3px, color-mix(in srgb, var(--bad) 22%, transparent) 3px 5px)
    var(--card);
}
