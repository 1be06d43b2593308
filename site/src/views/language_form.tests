import test_tabs { BrowserTab, css, open_tab }
import ../rules/helpers { family_of, style_with }
import ../rules/letters { Letter }
import ../rules/register { Register }
import ./helpers as page_helpers { ask, begin_language, open_backup, open_with, saved }

with test_tabs

const list = "Letters that it needs"

fn one_style(characters: Str) -> Register {
  Register { families: [family_of([style_with(characters)])] }
}

fn tally(tab: BrowserTab) -> Text { tab.texts(css(".tally")).join("") }

// Saves a language's form untouched, and then downloads a backup and opens it.
fn expect_to_last(tab: BrowserTab, name: Str, letters: List<Letter>) {
  for target in ["Languages", "Edit {name}", "Save"] { tab.click(target) }
  expect saved(tab).languages.map(it => it.letters) == [letters]
  for target in ["Backups", "Download a backup", "With the sample", "Replace"] { tab.click(target) }
  open_backup(tab, tab.downloads()[0].body)
  expect saved(tab).languages.map(it => it.letters) == [letters]
}

test "a private-use character with an accent on it is one letter, which has to be positioned" {
  tab = open_with(one_style("a-z U+E000 U+0301"), "/")
  begin_language(tab, "Private", "a \u{E000}\u{301}")
  expect tally(tab) == "2 letters. These have to be positioned: U+E000+U+0301"
  tab.click("Add")
  expect_to_last(tab, "Private", ["a", "\u{E000}\u{301}"])
  expect ask(tab, "Test Sans", "Private") == ["No.", "Accents aren't positioned for U+E000+U+0301."]
  tab.visit("/families/test?tab=accents")
  tab.click(css("tbody input[type=checkbox]"))
  expect ask(tab, "Test Sans", "Private") == ["Yes.", "Has every letter."]
}

test "a language's list refuses a stray dash, tilde or bracket, and says what to write" {
  tab = open_with(one_style("a - b ["), "/")
  tab.visit("/families/test?tab=styles")
  tab.click("Edit Regular")
  expect tab.value("Character list") == "- [ a b"
  tab.click("Save")
  expect tab.has_text(css(".figures"), "4 characters")
  begin_language(tab, "Stray", "а-я")
  expect tally(tab) == "32 letters"
  for (letters, code) in [
    ("а - я", "U+002D"),
    ("U+0430 - U+044F", "U+002D"),
    ("가~힣", "U+007E"),
    ("ぁ〜ん", "U+301C"),
    ("а\u{2010}я", "U+2010"),
    ("[a á b c č]", "U+005B"),
    ("a b \{ch}", "U+007B"),
  ] {
    tab.type(list, letters)
    expect tab.is_disabled("Add")
    expect tab.has_text(css("dialog .alert"), "Write a span like a-z or U+0430-044F")
      and tab.has_text(css("dialog .alert"), "give its code, {code}.")
  }
}

test "a language can have a dash or a bracket by its code, or from an earlier backup" {
  tab = open_with(one_style("a"), "/")
  if each(true, false) {
    begin_language(tab, "Coded", "a U+002D b U+005B")
    expect tally(tab) == "4 letters"
    tab.click("Add")
  } else {
    open_backup(
      tab,
      `{"coverage_register":{"languages":[{"id":"a","name":"Coded","letters":["a","-","b","["]}]}}`,
    )
  }

  expect_to_last(tab, "Coded", ["a", "-", "b", "["])
  for target in ["Languages", "Edit Coded", "Add 2 capitals", "Save"] { tab.click(target) }
  expect saved(tab).languages.map(it => it.letters) == [["a", "A", "-", "b", "B", "["]]
}

test "a language's span leaves out a code that Unicode hasn't assigned" {
  tab = open_tab("/")
  begin_language(tab, "Plain Greek", "")
  for (letters, count) in [
    ("U+0391-03A9", "24 letters"),
    ("U+03A2", "1 letter"),
    ("U+E000-E002", "3 letters"),
    ("Α-Ω α-ω", "49 letters"),
  ] {
    tab.type(list, letters)
    expect tally(tab) == count
  }

  tab.click("Add")
  expect ask(tab, "Marlin Grotesk", "Plain Greek")[0] == "Yes."
}

test "Romani's capitals include J̌, which has to be positioned" {
  tab = open_with(one_style("a-z A-Z č Č ǰ š Š ž Ž U+030C"), "/")
  begin_language(tab, "Romani", "a-z č ǰ š ž")
  tab.click("Add 30 capitals")
  expect tally(tab) == "60 letters. These have to be positioned: J̌"
  tab.click("Add")
  expect ask(tab, "Test Sans", "Romani") == ["No.", "Accents aren't positioned for J̌."]
}

test "Gagauz's capitals include İ" {
  tab = open_tab("/families/halden?tab=characters")
  for target in ["İ U+0130", "Delete", "Go ahead anyway"] { tab.click(target) }
  begin_language(tab, "Gagauz", "a-z ä ç ê ı ö ş ţ ü")
  tab.click("Add 34 capitals")
  expect tally(tab) == "68 letters"
  tab.click("Add")
  expect ask(tab, "Halden Text", "Gagauz")[..2] == ["No.", "Accents aren't positioned for İ."]
}

test "a language's form and a style's each count a list in their own way" {
  tab = open_tab("/")
  begin_language(tab, "Odd", "U+0391-03A9,U+03A2")
  expect tally(tab) == "25 letters"
  tab.type(list, "U+025B+U+0301, a–c,")
  expect tally(tab) == "4 letters. These have to be positioned: ɛ́"
  for (letters, alerts) in [("U+03A2-03A2", 0), ("a…z", 1)] {
    tab.type(list, letters)
    expect tally(tab) == "0 letters" and tab.is_disabled("Add")
    expect tab.count(css("dialog .alert")) == alerts
  }

  other = open_tab("/families/fable?tab=styles")
  other.click("Add a style")
  for (characters, count, alerts) in [("U+03A2-03A2", "1 character", 0), ("a…z", "", 1)] {
    other.type("Character list", characters)
    expect tally(other) == count and other.count(css("dialog .alert")) == alerts
  }
}
