.offer { display: grid; grid-template-columns: minmax(0, 1fr); gap: 0.6rem; --verdict: var(--bad) }
.offer[data-verdict=yes] { --verdict: var(--good) }
.offer[data-verdict=unconfirmed] { --verdict: var(--reader) }

header { display: flex; flex-wrap: wrap; gap: 0 1rem; align-items: baseline; justify-content: space-between; margin: 0 }
h2, h3, p { max-width: none; margin: 0; overflow-wrap: anywhere }
h2 a { color: inherit; text-decoration-color: var(--input) }
.verdict { font: italic 500 1.5rem/1.2 var(--serif); color: var(--verdict) }
.left-out { font-size: 0.85rem }

.findings {
  display: grid;
  grid-template-columns: repeat(auto-fit, minmax(min(17rem, 100%), 1fr));
  gap: 1rem 1.5rem;
  margin: 0;
  padding: 0;
  list-style: none;
}
.findings li { display: grid; gap: 0.3rem; align-content: start; margin: 0; padding-top: 0.6rem; border-top: 1px solid var(--border) }
.findings button { justify-self: start }
h3 { display: flex; gap: 0.45rem; align-items: center; font-size: 1.15rem }
.reason { max-height: 8rem; overflow: auto; color: var(--muted-foreground); font-size: 0.9rem }

.remedy { display: grid; gap: 0.4rem; padding: 0.75rem 1rem; border-radius: var(--radius); background: var(--background) }
.remedy ul { max-height: 16rem; margin: 0; padding: 0; overflow: auto; list-style: none; overflow-wrap: anywhere }
.remedy li { max-width: none; margin: 0; padding-block: 0.1rem }

/* A line's pattern as well as a color, for people who can't tell the colors apart. */
mark { padding: 0; border-radius: 3px; background: color-mix(in srgb, currentColor 12%, transparent); outline: 1px dashed }
mark.missing { color: var(--bad) }
mark.loose { color: var(--loose); outline-style: dotted }
