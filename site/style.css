@import "stet/look";

/* Paper and blue-black ink. Red is kept for the logo, and for what's wrong. */
@palette { color: #23486b; gray: warm; buttons: ink }

:root {
  --serif: "Iowan Old Style", Charter, "Sitka Text", Cambria, "Noto Serif",
    "Liberation Serif", "DejaVu Serif", serif;
  --font-heading: var(--serif);
  --radius: 6px;
  --background: light-dark(#faf7f0, #171513);
  --good: light-dark(#2c7050, #72c79c);
  --reader: light-dark(#6550b5, #b3a5f5);
  --loose: light-dark(#9c6400, #e8b458);
  --bad: light-dark(#b92f1c, #f58d7a);
}

h1, h2, h3 { font-family: var(--serif); font-weight: 500; letter-spacing: -0.01em }
h1 { font-size: 2.25rem }
h2 { font-size: 1.5rem }
h3 { font-size: 1.2rem }

.brand { font-family: var(--serif); font-size: 1.15rem }
.logo {
  display: grid;
  place-items: center;
  width: 1.9rem;
  height: 1.9rem;
  border-radius: 4px;
  background: var(--bad);
  color: var(--background);
  font-size: 1.45rem;
  line-height: 1;
}

/* Where a family or a style stands with a language. */
[data-standing=supported] { --tone: var(--good) }
[data-standing=needs_reader] { --tone: var(--reader) }
[data-standing=needs_positioning] { --tone: var(--loose) }
[data-standing=needs_characters] { --tone: var(--bad) }
.standing-icon { display: inline-flex; color: var(--tone) }

/* Letters. */
.in-style, .letter { font-family: var(--serif) }
.in-style.italic { font-style: italic }
.in-style.bold { font-weight: 700 }
.letter { unicode-bidi: isolate }
.letter.coded { font: normal 400 0.55rem var(--font-sans); color: var(--muted-foreground) }
.letter.missing, .letter.loose {
  min-width: 1.25em;
  margin-inline: 0.08em;
  border: 1px dashed;
  border-radius: 3px;
  background: color-mix(in srgb, currentColor 9%, transparent);
  text-align: center;
}
.letter.missing { color: var(--bad) }
.letter.loose { color: var(--loose); border-style: dotted }

fieldset > .row { --gap: 0.4rem 1.25rem }
dialog :is(form, .stack) > :is(p, h2, h3) { max-width: none; margin: 0 }

.tools { --gap: 0.125rem }
.link.name { color: inherit; font-weight: 600; text-decoration-color: var(--input) }
.with-icon { display: inline-flex; vertical-align: middle; gap: 0.4rem; align-items: center }
.large-letter { padding-inline: 0.25rem; font: 1.7rem/1.3 var(--serif) }
.letters { font: 1.15rem var(--serif); word-spacing: 0.1em }

/* The sentence at the top of a tab, and its buttons. */
.intro { display: flex; flex-wrap: wrap; gap: 0.75rem 2rem; align-items: center; justify-content: space-between }
.intro > select { width: auto }
.intro > p { flex: 1 1 20rem; max-width: none; margin: 0; color: var(--muted-foreground) }

.list-field { min-height: 7rem; max-height: 14rem; font: 1.15rem/1.6 var(--serif) }
.list-field::placeholder { font: 0.9rem/1.6 var(--font-sans) }
.tally { margin: 0 }

/* A customer's own words. */
.prose {
  max-width: none;
  max-height: 11rem;
  padding-inline: 2px;
  overflow: auto;
  color: inherit;
  font: 1.25rem/1.6 var(--serif);
  white-space: pre-wrap;
  overflow-wrap: anywhere;
}
blockquote.prose { margin-inline: 0; padding-inline-start: 1rem; border-inline-start: 3px solid var(--input) }

/* Something to work on, beside a panel that stays in view and shows the consequences. */
.workbench { display: grid; grid-template-columns: minmax(0, 1fr) 22rem; gap: 2rem; align-items: start }
.workbench > aside { position: sticky; top: 4.5rem; max-height: calc(100dvh - 5.5rem); overflow: auto }
.workbench > aside > :is(h2, h3, p) { margin: 0 }
.workbench > aside > footer {
  position: sticky;
  bottom: 0;
  background: var(--card);
  box-shadow: 0 0 0 0.75rem var(--card), 0 1rem 0 0.75rem var(--card);
}

@media (width < 56rem) {
  [role=tablist] { flex-wrap: wrap; row-gap: 0 }
  .workbench { grid-template-columns: minmax(0, 1fr) }
  .workbench > aside { top: auto; bottom: 4.5rem; max-height: 45dvh; box-shadow: 0 0 1.5rem #0003 }
  .workbench > aside.idle { position: static; order: -1; box-shadow: none }
}
