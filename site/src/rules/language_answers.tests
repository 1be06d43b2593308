import ./helpers { acute, family_of, language_with, picked, report, style_with }
import ./style { Duplicate, Report }

test "a reply names the included styles, and why each falls short" {
  var family = family_of([
    style_with("é ß"),
    style_with("e {acute}", name: "Italic"),
    style_with("é ß", name: "Draft"),
  ])
  family.styles[2].is_included = false
  expect language_reply(family, language_with("é ß")).lines() == [
    "Not in every style. Test Sans supports Testish in Regular, but not in Italic.",
    "Regular: Has every letter.",
    "Italic: Missing ß. Accents aren't positioned for é.",
  ]
}

test "a language is unconfirmed while a reader is awaited, but not once one has said no" {
  language = language_with("a", needs_reader: true)
  var family = family_of([style_with("a"), style_with("a", name: "Italic")])
  family.styles[0].record_check(language, report())
  expect language_reply(family, language).lines()[0]
    == "Not confirmed yet. Test Sans has every Testish letter, but a native reader has still to approve Italic."
  family.styles[0].record_check(language, report(is_approved: false))
  expect language_reply(family, language).lines()[0]
    == "No. Test Sans doesn't support Testish in any style."
}

test "a family with no included style gets a no" {
  expect language_reply(family_of([]), language_with("a"))
    == "No. Test Sans has no included styles."
}

// A style's list, the letters that a reader was shown, and their verdict if there was one.
type History { list: u8, shown: u8, is_approved: Bool?, is_included: Bool, is_duplicated: Bool }

fn family_read_by(histories: [History], reader: Str, note: Str) -> Family {
  var family = family_of([])
  for at, history in histories {
    var style = style_with("a e {picked(["b", "é", acute], history.list)}", name: "{at}")
    style.is_included = history.is_included
    if history.is_approved is some(is_approved) {
      shown = language_with("a {picked(["b", "é"], history.shown & history.list)}")
      expect style.record_check(shown, Report { ..report(is_approved: is_approved), reader, note })
    }

    if history.is_duplicated {
      family.styles.push(style.duplicated(Duplicate {
        id: "copy {at}",
        name: "{at} copy",
        is_included: true,
      }))
    }

    family.styles.push(style)
  }

  family
}

test "a reply is the same whoever the readers were, and whatever they wrote" (
  histories: [History; 3],
  alphabet: u8,
  needs_reader: Bool,
  reader: Text,
  note: Text,
) {
  language = language_with("a {picked(["b", "é"], alphabet)}", needs_reader: needs_reader)
  expect language_reply(family_read_by(histories, reader, note), language)
    == language_reply(family_read_by(histories, "", ""), language)
}
