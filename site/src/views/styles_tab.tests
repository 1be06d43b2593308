import test_tabs { css, open_tab }
import ../rules/helpers { acute, family_of, font_with, language_with, report, style_with }
import ../rules/register { Register }
import ./helpers as page_helpers { open_with }

with test_tabs

test "a new family starts with a pasted list" {
  tab = open_tab("/")
  tab.click("Add a family")
  tab.type("Name", "Quill")
  tab.click("Add")
  tab.click("Add a style")
  expect tab.value("Name") == "Regular" and tab.is_disabled("Add")
  tab.type("Character list", "U+0041-005A U+0061-007A Adieresis")
  expect tab.has_text(css("dialog .alert"), "“Adieresis” looks like a glyph's name.")
    and tab.is_disabled("Add")
  tab.type("Character list", "U+0041-005A U+0061-007A ÄÖÜäöüß")
  expect tab.texts(css(".gained")) == ["Support gained: English, German and Swahili."]
  tab.click("Add")
  expect tab.texts(css(".figures")) == ["59 characters, 3 languages"]
  expect tab.texts(css(".facts")) == ["Supports 3 of 64 languages in 1 included style"]
}

test "pasting over a list shows what it adds, deletes and breaks, and Cancel keeps the old one" {
  tab = open_tab("/families/fable?tab=styles")
  tab.click("Edit Black")
  expect tab.texts(css(".tally")) == ["206 characters: 0 added, 0 deleted"]
  tab.type("Character list", tab.value("Character list").replace("ß", "ő Ő ű Ű"))
  expect tab.texts(css(".tally")) == ["209 characters: 4 added, 1 deleted"]
  expect tab.texts(css(".broken li")) == ["German in Fable Display Black: Missing ß."]
  expect tab.texts(css(".gained")) == ["Support gained: Hungarian."]
  tab.click("Cancel")
  expect tab.is_disabled("Undo")
  tab.click("Edit Black")
  expect tab.texts(css(".tally")) == ["206 characters: 0 added, 0 deleted"]
  tab.click("Save")
  expect tab.is_disabled("Undo")
}

test "including an unfinished style previews the claims that it would break" {
  tab = open_tab("/families/halden?tab=styles")
  tab.click("Include Bold Italic")
  expect tab.is_visible("19 advertised claims would fail")
  tab.press("escape")
  expect not tab.is_checked("Include Bold Italic")
  tab.click("Include Bold Italic")
  tab.click("Stop advertising them too")
  tab.click("Go ahead anyway")
  expect tab.texts(css(".facts")) == ["Supports 19 of 64 languages in 4 included styles"]
  tab.click("Coverage Register")
  expect tab.texts(css(".claims"))[0] == "Wrongly advertised: Romanian"
}

test "deleting the weakest style gains languages, and leaving out the last loses them all" {
  tab = open_tab("/families/halden?tab=styles")
  tab.click("Delete Italic")
  expect tab.texts(css(".gained")) == ["Support gained: Romanian."]
  tab.click("Go ahead")
  expect tab.texts(css(".styles h3")) == ["Regular", "Bold", "Bold Italic"]
  tab.visit("/families/fable?tab=styles")
  tab.click("Include Black")
  expect tab.is_visible("19 advertised claims would fail")
}

test "a list can be read from a font file, and the wrong file leaves it alone" {
  tab = open_tab("/families/fable?tab=styles")
  tab.add_file("Fable.otf", "font/otf", font_with([
    12, 0, 0, 0, 0, 0, 0, 1, 0, 0x41, 0, 0x43, 0, 1,
  ]))
  tab.add_file("Fable.woff2", "font/woff2", "wOF2".bytes)
  tab.click("Add a style")
  tab.type(css("input[type=file]"), "Fable.otf")
  expect tab.value("Character list") == "A B C"
  tab.type(css("input[type=file]"), "Fable.woff2")
  expect tab.has_text(css("dialog .alert"), "“Fable.woff2” can't be read")
  expect tab.value("Character list") == "A B C"
}

// Bold has every Yoruba letter, but only Regular has been approved.
test "each style counts the languages that it supports by itself" {
  tab = open_tab("/families/halden?tab=styles")
  expect tab.texts(css(".figures")) == [
    "359 characters, 40 languages",
    "355 characters, 38 languages",
    "359 characters, 39 languages",
    "206 characters, 19 languages",
  ]
}

test "pasting a list with a drawn é previews the claim that rested on the positioned one" {
  language = language_with("e é", needs_reader: true)
  var style = style_with("e {acute}")
  expect style.position("é") and style.record_check(language, report())
  register = Register {
    families: [family_of([style], advertised: ["Testish"])],
    languages: [language],
  }

  tab = open_with(register, "/families/test?tab=styles")
  tab.click("Edit Regular")
  tab.type("Character list", "{tab.value("Character list")} é")
  expect tab.texts(css(".broken li")) == [
    "Testish in Test Sans Regular: Its letters have changed since Adé approved it on 2026-05-04.",
  ]
  tab.click("Save anyway")
  tab.visit("/")
  expect tab.texts(css(".verdict")) == ["Not confirmed yet."]
}
