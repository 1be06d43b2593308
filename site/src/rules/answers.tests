import ./helpers { acute, family_of, language_with, report, style_with }

test "a reply names the included styles, and why each falls short" {
  var family = family_of([
    style_with("é ß"),
    style_with("e {acute}", name: "Italic"),
    style_with("é ß", name: "Draft"),
  ])
  family.styles[2].is_included = false
  expect reply(family, language_with("é ß")).lines() == [
    "Not in every style. Test Sans supports Testish in Regular, but not in Italic.",
    "Regular: Has every letter.",
    "Italic: Missing ß. Accents aren't positioned for é.",
  ]
}

test "a language is unconfirmed while a reader is awaited, but not once one has said no" {
  language = language_with("a", needs_reader: true)
  var family = family_of([style_with("a"), style_with("a", name: "Italic")])
  family.styles[0].record_check(language, report())
  expect reply(family, language).lines()[0]
    == "Not confirmed yet. Test Sans has every Testish letter, but a native reader has still to approve Italic."
  family.styles[0].record_check(language, report(is_approved: false))
  expect reply(family, language).lines()[0] == "No. Test Sans doesn't support Testish in any style."
}

test "a family with no included style gets a no" {
  expect reply(family_of([]), language_with("a")) == "No. Test Sans has no included styles."
}
