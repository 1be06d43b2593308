import ../sample/foundry
import ./helpers { acute, characters, family_of, language_with, picked, report, style_with }

test "surplus leaves the languages' letters, their parts, Basic Latin and punctuation" {
  var family = family_of([style_with("a z é ß ɛ {acute} \u{300} € 1")])
  family.styles[0].position("ɛ{acute}")
  expect surplus(family, [language_with("a é ɛ{acute}")]) == characters("ß \u{300}")
}

test "cutting the surplus never loses the language that it was cut for" {
  sample = foundry.register()
  family = sample.families[each(0, 1)]
  for language in sample.languages {
    draft = cut_down(family, Cuts { characters: surplus(family, [language]) })
    expect draft.supports(language) == family.supports(language)
  }
}

test "an edition keeps the positioning and approvals that still apply, and gains none" {
  languages = ["á", "à", "é"].map(it => language_with(it, name: it, needs_reader: true))
  var style = style_with("a e é {acute} \u{300}")
  expect style.position("á") and style.position("à")
  for language in languages { expect style.record_check(language, report()) }
  family = family_of([style], advertised: ["á", "à", "é"])

  // e and the acute remain, but nobody has positioned one on the other.
  draft = cut_down(family, Cuts { characters: characters("é \u{300}") })
  expect edition_impact(family, draft, languages).failing.map(it => it.language) == ["à", "é"]
  edition = published(draft, "lite", family.name, languages)
  expect edition.styles[0].positioned.keys() == ["á"] and edition.advertised.keys() == ["á"]
  expect languages.map(it => edition.styles[0].review(it)) == [:approved, :outdated, :outdated]
}

test "cutting the surplus leaves each style just as near to the language" (
  lists: [u8; 2],
  alphabet: u8,
  positioned: u8,
) {
  pieces = ["e", "é", "ẹ", "ê", "ɛ", acute, "\u{302}", "\u{323}"]
  letters = ["é", "ẹ", "ệ", "ẹ\u{301}", "ɛ\u{301}"]
  language = language_with("e {picked(letters, alphabet)}")
  var family =
    family_of(List.filled_by(2, at => style_with(picked(pieces, lists[at]), name: "{at}")))
  for letter in language_with("e {picked(letters, positioned)}").letters {
    family.styles[0].position(letter)
  }

  draft = cut_down(family, Cuts { characters: surplus(family, [language]) })
  for at, style in family.styles {
    for letter in language.letters {
      expect draft.styles[at].lack_of(letter) == style.lack_of(letter)
      expect draft.styles[at].positioned.has(letter) == style.positioned.has(letter)
    }
  }
}
