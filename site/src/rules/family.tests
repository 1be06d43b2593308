import ./helpers { acute, family_of, language_with, report, style_with }

test "one style that falls short is enough to lose a language" {
  language = language_with("a ș")
  family = family_of([style_with("a ș"), style_with("a", name: "Italic")])
  expect not family.supports(language)
  expect family.supports(language_with("a"))
}

test "a style that isn't included neither hurts nor helps" {
  var family = family_of([style_with("a b"), style_with("a c", name: "Italic")])
  family.styles[1].is_included = false
  expect family.supports(language_with("b"))
  expect not family.supports(language_with("c"))
  expect family.characters().into_list() == ["a", "b"]
}

test "a family with no included style supports nothing" {
  var family = family_of([])
  expect family.standing(language_with("a")) == :needs_characters
  family.styles.push(style_with("a"))
  family.styles[0].is_included = false
  expect family.standing(language_with("a")) == :needs_characters
}

test "a family's standing is that of its worst style, in whichever place that is" {
  language = language_with("é", needs_reader: true)
  var approved = style_with("é")
  approved.record_check(language, report())
  (unchecked, loose, bare) = (style_with("é"), style_with("e {acute}"), style_with("e"))
  expect family_of([approved]).standing(language) == :supported
  expect family_of([approved, unchecked]).standing(language) == :needs_reader
  expect family_of([loose, unchecked, approved]).standing(language) == :needs_positioning
  expect family_of([loose, bare, unchecked]).standing(language) == :needs_characters
}
