import ../sample/foundry
import ./helpers { acute, characters, family_of, language_with, style_with }

test "surplus leaves the languages' letters, their parts, Basic Latin and punctuation" {
  var family = family_of([style_with("a z é ß ɛ {acute} \u{300} € 1")])
  family.styles[0].position("ɛ{acute}")
  expect surplus(family, [language_with("a é ɛ{acute}")]) == characters("ß \u{300}")
}

test "cutting the surplus never loses the language that it was cut for" {
  sample = foundry.register()
  family = sample.families[each(0, 1)]
  for language in sample.languages {
    draft = cut_down(family, Cuts { characters: surplus(family, [language]) })
    expect draft.supports(language) == family.supports(language)
  }
}
