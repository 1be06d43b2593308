// Forms in a register of the size that the foundry expects.
import json
import test_tabs { BrowserTab, css, open_blank_tab }
import ../rules/family { Family }
import ../rules/helpers { characters, language_with, report }
import ../rules/register { Register }
import ../rules/style { Style }

with test_tabs

// Twenty families of 12 styles with 352 characters each, and 400 languages of 68 letters. Each
// family advertises the first 266, and lacks just the last letter of the others. Only the first
// needs ß, and one in 40 needs a reader.
fn large_register() -> Register {
  languages = List.filled_by(400, at => {
    first = 0x100 + at % 140
    last = if at == 0 { "ß" } else if at < 266 { "é" } else { "ж" }
    language_with(
      "a-z A-Z U+{first.hex(4)}-{(first + 14).hex(4)} {last}",
      name: "Language {at.zero_pad(3)}",
      needs_reader: at % 40 == 1,
    )
  })

  list = characters("U+0020-007E U+00A0-01A0")
  styles = List.filled_by(12, at => {
    var style = Style("{at}", "Style {at}", list)
    for language in languages {
      if language.needs_reader { style.record_check(language, report()) }
    }

    style
  })

  advertised = Set.of(languages[..266].map(it => it.id))
  families =
    List.filled_by(20, at => Family { id: "{at}", name: "Family {at}", styles, advertised })
  Register { families, languages }
}

fn open_large(address: Str) -> BrowserTab {
  tab = open_blank_tab()
  tab.store(:local, "register", json.encode(large_register()))
  tab.visit(address)
  tab
}

// A typist would take 30 seconds over this, at 60 words a minute. Each test's time limit is that,
// so one that runs out of time has found a form that can't keep up.
const typing = "a b c d e f g h i j k l m n o ".repeat(5)

test "a large register's style is renamed as fast as it's typed, and Save shows what would break" {
  set_time_limit(30s)
  tab = open_large("/families/7?tab=styles")
  saved = tab.stored(:local, "register")
  tab.click("Edit Style 11")
  tab.type("Name", "{typing}z")
  expect tab.texts(css(".preview")) == ["This breaks no advertised claim."]
  tab.type("Character list", "U+0020-007E U+00A0-00DE U+00E0-01A0")
  expect tab.texts(css(".broken li")) == ["Language 000 in Family 7 {typing}z: Missing ß."]
  expect tab.stored(:local, "register") == saved
    and tab.texts(css("dialog footer button")) == ["Cancel", "Save anyway"]
  tab.click("Save anyway")
  tab.click("Families")
  expect tab.texts(css(".claims.danger")) == ["Wrongly advertised: Language 000"]
}

test "every form keeps up with a typist in a large register" {
  set_time_limit(30s)
  (address, clicks, field) = each(
    ("/", "Add a family", "Name"),
    ("/families/7?tab=styles", "More for this family|Rename…", "Name"),
    ("/families/7?tab=styles", "Add a style", "Character list"),
    ("/families/7?tab=styles", "Edit Style 11", "Character list"),
    ("/families/7?tab=characters", "Add characters", "New characters"),
    (
      "/families/7?tab=readers",
      "Language 001 in Style 11: Approved|It needs work",
      "Reader's name",
    ),
    ("/families/7/edition", "ß U+00DF", "Name"),
    ("/languages", "Edit Language 000", "Name"),
    ("/languages", "Edit Language 000", "Letters that it needs"),
  )
  tab = open_large(address)
  for target in clicks.split('|') { tab.click(target) }
  if clicks == "Add a style" { tab.type("Name", "Thin") }
  tab.type(field, typing)
  expect tab.value(field) == typing and tab.count(css(".preview")) == 1
}
