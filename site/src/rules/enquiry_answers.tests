import ./helpers { family_of, language_with, picked, report, style_with }
import ./language { Language }
import ./style { Report }

test "a reply lists every language, and has each included style's reasons and no other's" {
  languages: List<Language> = [
    language_with("a", name: "Easy"),
    language_with("a b", name: "Read", needs_reader: true),
  ]
  var family = family_of([
    style_with("a b c"),
    style_with("a b c", name: "Italic"),
    style_with("z", name: "Draft"),
  ])
  family.styles[0].record_check(languages[1], report())
  family.styles[2].is_included = false
  expect enquiry_reply(family, Needs { languages, letters: ["c"] }) == """
    Not confirmed yet. Test Sans has every letter, but a native reader has still to approve Italic.
    You asked about Easy and Read.

    Regular
    - Supports each language, and sets every letter of the text.

    Italic
    - Read: Has every letter, but no native reader has checked it.
    """
}

test "a reply for a family with no included style says so" {
  expect enquiry_reply(family_of([]), Needs { languages: [], letters: ["a"] })
    == "No. Test Sans has no included styles.\n{only_letters_checked}"
}

// Each pair of numbers is a style: whether its reader approved, and which letters it has since
// lost.
fn checked_by(reader: Str, note: Str, language: Language, styles: [(Bool, u8)]) -> Family {
  family_of(List.filled_by(styles.size, at => {
    (is_approved, lost) = styles[at]
    var style = style_with("a b c", name: "Style {at}")
    style.record_check(language, Report { ..report(is_approved: is_approved), reader, note })
    style.remove(style_with(picked(["a", "c"], lost)).characters)
    if lost > 127 { style.add(Set.of(["a"])) }
    style
  }))
}

test "a reply is the same whoever read the styles, and whatever they wrote" (
  styles: [(Bool, u8); 3],
  needs_reader: Bool,
) {
  language = language_with("a b", needs_reader: needs_reader)
  needs = Needs { languages: [language], letters: ["c"] }
  expect enquiry_reply(checked_by("Adé", "Too tight.", language, styles), needs)
    == enquiry_reply(checked_by("", "", language, styles), needs)
}
