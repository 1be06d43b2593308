// The claims say what a change does, but not which changes a control asks for. So these tests use
// each control, and compare all that's then saved with all that was there before.
import test_tabs { css, open_tab }
import ./helpers { facts, gained, lost, saved_facts }
import ./rules/backups
import ./rules/language { Language }
import ./rules/register { Register }
import ./sample/foundry
import ./views/helpers as page_helpers { enter_report, open_with }

with test_tabs

fn sample_facts(with_text: Str) -> List<Text> {
  facts(foundry.register()).keys().filter(line => line.contains(with_text))
}

test "pasting a list that drops é, and keeps e and the acute, loses French" {
  set_time_limit(2m)
  tab = open_tab("/families/marlin?tab=styles")
  tab.click("Edit Italic")
  tab.type("Character list", tab.value("Character list").replace("é", "ə"))
  expect tab.texts(css(".names")).any(names => names.contains("French"))
  tab.click("Save anyway")
  expect gained(tab) == ["marlin/italic has ə"] and lost(tab) == ["marlin/italic has é"]
}

test "recording a plan saves just its work list" {
  tab = open_tab("/families/marlin?tab=additions")
  tab.click("With 3: unlock 6")
  tab.click("Copy the work list")
  expect tab.copied()
    == "Regular: Draw ə Ə ʻ\nRegular: Position j́ J́\nItalic: Draw ə Ə ʻ\nItalic: Position j́ J́"
  tab.click("Record as done…")
  tab.click("Go ahead")
  work = ["has ə", "has Ə", "has ʻ", "positions j́", "positions J́"]
  expect gained(tab) == work.map(it => "marlin/regular {it}") + work.map(it => "marlin/italic {it}")
  expect lost(tab).is_empty()
}

test "recording an enquiry's work saves just its list" {
  tab = open_tab("/enquiries/rail-signs")
  tab.click("Record as done in Halden Text")
  tab.click("Go ahead")
  expect gained(tab) == ["ș", "Ș", "ț", "Ț"].map(it => "halden/italic has {it}")
    and lost(tab).is_empty()
}

test "ticking or unticking an accent is for one letter in one style" {
  tab = open_tab("/families/halden?tab=accents")
  tab.click("ẹ́ is positioned in Italic")
  tab.click("ọ̀ is positioned in Regular")
  expect gained(tab) == ["halden/italic positions ẹ́"]
  expect lost(tab) == ["halden/regular positions ọ̀", "halden/regular yoruba covers ọ̀"]
}

test "a check is saved as it was entered, for just the styles that are ticked" {
  tab = open_tab("/families/halden?tab=readers")
  is_approved = each(true, false)
  choice = if is_approved { "It reads well" } else { "It needs work" }
  enter_report(tab, "Yoruba in Bold: Not checked", choice, date: "2020-02-03", reader: "Tọ́lá")
  tab.type("Their comments, if any", "Tight.")
  tab.click("Record")
  verdict = if is_approved { "approved" } else { "turned down" }
  expect gained(tab)
    == ["halden/bold yoruba: Tọ́lá {verdict} 2020-02-03 Tight."]
      + sample_facts("yoruba needs ")
        .filter(it => it != "yoruba needs a reader")
        .map(it => it.replace("yoruba needs", "halden/bold yoruba covers"))
  expect lost(tab).is_empty()
}

test "removing a check leaves the style's other checks, and the other styles'" {
  tab = open_tab("/families/marlin?tab=readers")
  tab.click("Polish in Italic: Approved")
  tab.click("Remove that check")
  tab.click("Go ahead anyway")
  expect gained(tab).is_empty() and lost(tab) == sample_facts("marlin/italic polish")
}

test "a deleted accent takes its positioning, which Undo brings back and adding it again doesn't" {
  tab = open_tab("/families/halden?tab=characters")
  tab.type("Styles shown", "Italic")
  tab.click(css(".cell[aria-label$='U+0300']"))
  tab.click("Delete")
  rested_on_it: List<Text> = ["halden/italic positions ǹ", "halden/italic positions Ǹ"]
  expect gained(tab).is_empty() and lost(tab) == ["halden/italic has \u{300}"] + rested_on_it
  tab.click("Add characters")
  tab.type("New characters", "U+0300")
  tab.click("Add")
  expect gained(tab).is_empty() and lost(tab) == rested_on_it
  tab.click("Undo")
  tab.click("Undo")
  expect gained(tab).is_empty() and lost(tab).is_empty()
}

test "a deletion from every included style withdraws the claims that it breaks only if asked" {
  tab = open_tab("/families/halden?tab=characters")
  tab.click("ß U+00DF")
  tab.click("Delete")
  withdraws = each(false, true)
  if withdraws { tab.click("Stop advertising it too") }
  tab.click("Go ahead anyway")
  var expected = ["regular", "italic", "bold"].map(id => "halden/{id} has ß")
  if withdraws { expected.insert(0, "halden advertises german") }
  expect gained(tab).is_empty() and lost(tab) == expected
}

test "a new style has just its pasted list" {
  tab = open_tab("/families/marlin?tab=styles")
  tab.click("Add a style")
  tab.type("Name", "Thin")
  tab.type("Character list", "j U+0301")
  tab.click("Add anyway")
  expect gained(tab)
    == ["is called Thin", "is included", "has j", "has \u{301}"].map(it => "marlin/new {it}")
  expect lost(tab).is_empty()
}

test "a duplicate has just its source's characters and rejections" {
  (family, style) = each(("halden", "Regular"), ("marlin", "Italic"))
  tab = open_tab("/families/{family}?tab=styles")
  tab.click("Duplicate {style}")
  tab.click("Save anyway")
  source = "{family}/{style.lower_ascii()} "
  var copied =
    sample_facts("{source}has ") + sample_facts(source).filter(it => it.contains("turned down"))
  if family == "marlin" { copied.push("{source}serbian is inherited") }
  expect gained(tab)
    == ["is called {style} copy", "is included"].map(it => "{family}/new {it}")
      + copied.map(it => it.replace(source, "{family}/new "))
  expect lost(tab).is_empty()
}

test "leaving a style out keeps its records, and deleting one takes only its own" {
  tab = open_tab("/families/halden?tab=styles")
  tab.click("Include Regular")
  expect gained(tab).is_empty() and lost(tab) == ["halden/regular is included"]
  tab.click("Delete Regular")
  tab.click("Go ahead")
  expect gained(tab).is_empty() and lost(tab) == sample_facts("halden/regular ")
}

test "an edition is a copy of what wasn't cut, and its family stays as it is" {
  tab = open_tab("/families/halden/edition")
  tab.click("Bold")
  tab.click("ł U+0142")
  tab.click("Create the edition")
  copied = ["halden/regular ", "halden/italic ", "halden advertises "]
    .flat_map(start => sample_facts(start))
    .filter(
      it => not it.ends_with(" ł") and not it.ends_with(" polish") and not it.ends_with(" romanian")
    )
    .map(it => it.replace("halden", "new"))
  expect Set.of(gained(tab))
    == Set.of(copied + ["new is called Halden Text Lite", "new was cut from Halden Text"])
  expect lost(tab).is_empty()
}

test "editing a language leaves every claim and check on record" {
  tab = open_tab("/languages")
  tab.click("Edit Polish")
  tab.type("Letters that it needs", "{tab.value("Letters that it needs")} é")
  tab.click("Save anyway")
  expect gained(tab) == ["polish needs é"] and lost(tab).is_empty()
}

test "a deleted language or family takes only what was about it" {
  tab = open_tab("/enquiries/rail-signs")
  for target in ["Edit", "Remove: Polish", "Save", "Languages"] { tab.click(target) }
  tab.click("Delete Polish")
  tab.click(css("dialog button", text: "Delete"))
  expect gained(tab).is_empty() and lost(tab) == sample_facts("polish")
  tab.click("Undo")
  tab.click("Undo")
  tab.visit("/families/marlin")
  tab.click("More for this family")
  tab.click("Delete family…")
  tab.click("Delete")
  expect gained(tab).is_empty() and lost(tab) == sample_facts("marlin")
}

test "advertising and withdrawing are for one language in one family" {
  tab = open_tab("/families/fable")
  tab.click("Advertise French")
  tab.click("Advertise Polish")
  tab.click("Go ahead anyway")
  expect gained(tab) == ["fable advertises polish"] and lost(tab) == ["fable advertises french"]
}

test "promising and withdrawing are for one family and one enquiry" {
  tab = open_tab("/enquiries/rail-signs")
  tab.click("Promise Marlin Grotesk")
  expect gained(tab) == ["marlin is promised to rail-signs"] and lost(tab).is_empty()
  for target in [
    "Edit",
    "Remove: Romanian",
    "Save",
    "Promise Halden Text",
    "Withdraw the promise of Marlin Grotesk",
  ] {
    tab.click(target)
  }

  expect gained(tab) == ["halden is promised to rail-signs"]
    and lost(tab) == ["rail-signs lists romanian"]
}

test "renaming changes just the name, and a new family or language arrives with nothing else" {
  tab = open_tab("/families/halden?tab=styles")
  tab.click("Edit Regular")
  tab.type("Name", "Book")
  tab.click("Save")
  tab.click("More for this family")
  tab.click("Rename…")
  tab.type("Name", "Halden")
  tab.click("Rename")
  expect gained(tab) == ["halden is called Halden", "halden/regular is called Book"]
  tab.visit("/")
  tab.click("Add a family")
  tab.type("Name", "Quill")
  tab.click("Add")
  tab.visit("/languages")
  tab.click("Add a language")
  tab.type("Name", "Tiny")
  tab.type("Letters that it needs", "ŋ")
  tab.click("Add")
  expect gained(tab) == [
    "new is called Tiny",
    "new needs ŋ",
    "halden is called Halden",
    "halden/regular is called Book",
    "new is called Quill",
  ]
  expect lost(tab) == ["halden is called Halden Text", "halden/regular is called Regular"]
}

test "a language that was saved with a stray comma keeps it, through a backup and an edit" {
  earlier = Register { languages: [Language { id: "old", name: "Old", letters: ["a", ",", "b"] }] }
  expect backups.read(backups.write(earlier)) == earlier
  tab = open_with(earlier, "/languages")
  tab.click("Edit Old")
  tab.type("Name", "Older")
  tab.click("Save")
  expect saved_facts(tab).keys()
    == ["old is called Older", "old needs a", "old needs ,", "old needs b"]
}
