import json
import test_tabs { BrowserTab, css, open_blank_tab }
import ../rules/helpers { family_of, style_with }
import ../rules/register { Register }

with test_tabs

const list = "Letters that it needs"

// Opens a register whose one family has one style.
fn open_with_style(characters: Str) -> BrowserTab {
  tab = open_blank_tab()
  tab.store(:local, "register", json.encode(Register {
    families: [family_of([style_with(characters)])],
  }))

  tab.visit("/")
  tab
}

fn begin_language(tab: BrowserTab, name: Str, letters: Str) {
  tab.click("Languages")
  tab.click("Add a language")
  tab.type("Name", name)
  tab.type(list, letters)
}

fn tally(tab: BrowserTab) -> Text { tab.texts(css(".tally")).join("") }

// The verdict, and then each style's reason.
fn answer(tab: BrowserTab, family: Str, language: Str) -> List<Text> {
  tab.click("Families")
  tab.type("Family", family)
  tab.type("Language", language)
  tab.texts(css(".verdict, .reason"))
}

fn saved_letters(tab: BrowserTab) -> List<Text> {
  saved =
    json.try_decode<Register>(tab.stored(:local, "register") else "") else panic("it can't be read")
  saved.languages.flat_map(it => it.letters.map(letter => Text(letter)))
}

fn open_backup(tab: BrowserTab, backup: [u8]) {
  tab.add_file("backup.json", "application/json", backup)
  tab.click("Backups")
  tab.type(css("input[type=file]"), "backup.json")
  tab.click("Replace")
}

// Saves a language's form untouched, and then downloads a backup and opens it.
fn expect_to_last(tab: BrowserTab, name: Str, letters: [Text]) {
  for target in ["Languages", "Edit {name}", "Save"] { tab.click(target) }
  expect saved_letters(tab) == letters
  for target in ["Backups", "Download a backup", "With the sample", "Replace"] { tab.click(target) }
  open_backup(tab, tab.downloads()[0].body)
  expect saved_letters(tab) == letters
}

test "a private-use character with an accent on it is one letter, which has to be positioned" {
  tab = open_with_style("a-z U+E000 U+0301")
  begin_language(tab, "Private", "a \u{E000}\u{301}")
  expect tally(tab) == "2 letters. These have to be positioned: U+E000+U+0301"
  tab.click("Add")
  expect_to_last(tab, "Private", ["a", "\u{E000}\u{301}"])
  expect answer(tab, "Test Sans", "Private")
    == ["No.", "Accents aren't positioned for U+E000+U+0301."]
  tab.visit("/families/test?tab=accents")
  tab.click(css("tbody input[type=checkbox]"))
  expect answer(tab, "Test Sans", "Private") == ["Yes.", "Has every letter."]
}
