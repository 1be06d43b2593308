import ../sample/foundry
import ./helpers { acute, family_of, language_with, report, style_with }

test "the sample reads back as it was written" {
  expect read(write(foundry.register())) == foundry.register()
}

test "other files are refused" {
  expect read(each("", "\{}", "[]", "hello", `{"families":[]}`)) is none
}

test "a file that breaks the rules is refused" {
  language = language_with("é")
  var style = style_with("e {acute}")
  style.position("é")
  style.record_check(language, report())
  text = write(Register { families: [family_of([style])], languages: [language] })
  expect read(text) is not none
  expect read(text.replace(`"characters":["e",`, `"characters":[`)) is none
  expect read(text.replace(`"seen":["é"]`, `"seen":["é","z"]`)) is none
  expect read(text.replace(`"positioned":{`, `"positioned":{"z":["e"],`)) is none
  expect read(write(Register { languages: [language, language] })) is none
  expect read(write(Register { families: [family_of([style, style])] })) is none
}
