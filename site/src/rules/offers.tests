import ../sample/foundry
import ./helpers { enquiry_for, language_with, report, style_with }
import ./style { Style }

fn answered(register: Register, languages: [Text], text: Str) -> List<Text> {
  offers_for(register, enquiry_for(languages, text: text))
    .map(it => "{it.family.id} {it.verdict.name} {it.lacking}")
}

test "the sample's families are listed by their answers, then by letters lacking, then by name" {
  sample = foundry.register()
  expect answered(sample, ["czech", "polish", "romanian"], "")
    == ["marlin yes 0", "halden some_styles 4", "fable no 36"]
  expect answered(sample, [], "Łódź, a-z U+0151") == ["halden yes 0", "marlin yes 0", "fable no 2"]
  expect answered(sample, [], "Ọ\u{300}ṣun")
    == ["halden some_styles 1", "fable no 2", "marlin no 2"]
  expect answered(sample, ["yoruba"], "Ọ\u{300}ṣun")
    == ["halden some_styles 8", "marlin no 16", "fable no 18"]
}

test "a text in Cyrillic gets a different answer for each language that it might be in" {
  sample = foundry.register()
  expect answered(sample, [], "Београд").has("marlin yes 0")
  expect answered(sample, ["macedonian"], "Београд").has("marlin unconfirmed 0")
  expect answered(sample, ["serbian"], "Београд").has("marlin some_styles 0")
  expect answered(sample, ["macedonian", "serbian"], "Београд").has("marlin no 0")
}

fn named(name: Str, styles: [Style]) -> Family { Family { id: name, name, styles } }

test "a family that waits for a reader comes before one that's short, and an empty one is last" {
  language = language_with("a", needs_reader: true)
  var approved = style_with("a b"), left_out = style_with("a b")
  approved.record_check(language, report())
  left_out.is_included = false
  families = [
    named("Bare", []),
    named("all left out", [left_out]),
    named("Far", [style_with("z")]),
    named("Short", [approved, style_with("a", name: "Italic")]),
    named("Waiting", [approved, style_with("a b", name: "Italic")]),
    named("Zed", [approved]),
    named("Éclair", [approved, left_out]),
  ]

  expect answered(Register { families, languages: [language] }, ["Testish"], "b") == [
    "Éclair yes 0", "Zed yes 0", "Waiting unconfirmed 0", "Short some_styles 1", "Far no 2",
    "all left out no 0", "Bare no 0",
  ]
}
