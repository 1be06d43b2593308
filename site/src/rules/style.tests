import ./helpers { acute, characters, language_with, report, style_with }

test "a style needs every letter of a language" {
  language = language_with("a é")
  expect style_with("a b é").supports(language)
  expect not style_with("a b e").supports(language)
  expect style_with("b é").lacking(language) == ["a"]
}

test "a letter and an accent count only once their positioning is recorded" {
  letter = each("é", "ɛ{acute}")
  language = language_with(letter)
  var style = style_with("e ɛ {acute}")
  expect not style.supports(language)
  expect style.position(letter) and style.supports(language)
  style.unposition(letter)
  expect not style.supports(language)
}

test "positioning is for one letter, and needs all of its parts" {
  var style = style_with("e E a {acute}")
  expect style.position("é")
  expect not style.can_set("É") and not style.can_set("á")
  expect not style.position("è") and not style.position("ó") and not style.position("a")
}

test "an accent that's deleted and put back has to be positioned again" {
  var style = style_with("e {acute}")
  style.position("é")
  style.remove(characters(acute))
  style.add(characters(acute))
  expect not style.can_set("é")
}

test "a required check has to be there, and has to be an approval" {
  language = language_with("a b", needs_reader: true)
  var style = style_with("a b")
  expect style.review(language) == :unchecked and not style.supports(language)
  style.record_check(language, report(is_approved: false))
  expect style.review(language) == :rejected and not style.supports(language)
  style.record_check(language, report())
  expect style.supports(language)
  expect not style.supports(language_with("a b", name: "Other", needs_reader: true))
}

test "a reader can't check a style that lacks letters" {
  var style = style_with("a")
  expect not style.record_check(language_with("a b", needs_reader: true), report())
  expect style.checks.is_empty()
}

test "an approval doesn't cover letters that the language gains later" {
  var style = style_with("a b c")
  style.record_check(language_with("a b", needs_reader: true), report())
  expect style.review(language_with("a b c", needs_reader: true)) == :outdated
  expect style.supports(language_with("a", needs_reader: true))
}

test "an approval outlasts the loss of other characters, but not of its own" {
  language = language_with("a b", needs_reader: true)
  var style = style_with("a b c")
  style.record_check(language, report())
  style.remove(characters("c"))
  expect style.supports(language)
  style.remove(characters("b"))
  style.add(characters("b"))
  expect style.review(language) == :outdated and not style.supports(language)
}

test "unticking one accent leaves the others, and the approvals that don't rest on it" {
  (with_e, with_a) = (
    language_with("é", name: "E", needs_reader: true),
    language_with("á", name: "A", needs_reader: true),
  )
  var style = style_with("a e {acute}")
  expect style.position("é") and style.position("á")
  expect style.record_check(with_e, report()) and style.record_check(with_a, report())
  style.unposition("é")
  expect style.positioned.keys() == ["á"] and style.supports(with_a)
  expect style.position("é") and style.review(with_e) == :outdated
}

test "a new check replaces the last, and removing it leaves other languages' checks" {
  (first, second) = (language_with("a", name: "First"), language_with("a", name: "Second"))
  var style = style_with("a")
  expect style.record_check(first, report()) and style.record_check(second, report())
  style.record_check(first, report(is_approved: false))
  expect style.review(first) == :rejected and style.review(second) == :approved
  style.remove_check(first.id)
  expect style.review(first) == :unchecked and style.review(second) == :approved
}

test "only a rejection counts while its language doesn't require a reader" {
  language = language_with("a b")
  var style = style_with("a b")
  style.record_check(language_with("a", needs_reader: true), report(is_approved: false))
  expect not style.supports(language)
  style.record_check(language_with("a", needs_reader: true), report())
  expect style.review(language) == :outdated and style.supports(language)
  style.remove_check(language.id)
  expect style.supports(language)
}

test "an approval doesn't pass to another form of the letter when the one that was read goes" {
  language = language_with("é", needs_reader: true)
  var built = style_with("e {acute}")
  expect built.position("é")
  var drawn = copy built

  expect built.record_check(language, report())
  built.add(characters("é"))
  built.remove(characters(acute))
  expect built.review(language) == :outdated

  drawn.add(characters("é"))
  expect drawn.record_check(language, report())
  drawn.remove(characters("é"))
  expect drawn.review(language) == :outdated
}

test "a style that has ê and a dot below can position ệ" {
  var style = style_with("ê ă \u{323}")
  expect style.position("ệ") and style.position("ặ") and style.supports(language_with("ệ ặ"))
}
