// The claims say what a change does, but not which changes a control asks for. So these tests use
// each control, and compare all that's then saved with all that was there before.
import random
import test_tabs { BrowserTab, css, open_tab }
import ./rules/backups
import ./rules/family { Family }
import ./rules/helpers { family_of, language_with, style_with }
import ./rules/language { Language }
import ./sample/foundry
import ./views/helpers as page_helpers { ask, enter_report, open_with, save_as_another_tab, saved }

with test_tabs

// Everything in a register, as a line for each fact.
fn facts(register: Register) -> Set<Text> {
  var lines = Set<Text>()
  for language in register.languages {
    who = label(language.id)
    lines.add("{who} is called {language.name}")
    if language.needs_reader { lines.add("{who} needs a reader") }
    if not language.note.is_empty() { lines.add("{who} notes: {language.note}") }
    for letter in language.letters { lines.add("{who} needs {letter}") }
  }

  for family in register.families {
    lines.add("{label(family.id)} is called {family.name}")
    if family.cut_from is some(source) { lines.add("{label(family.id)} was cut from {source}") }
    for id in family.advertised { lines.add("{label(family.id)} advertises {id}") }
    for style in family.styles {
      who = "{label(family.id)}/{label(style.id)}"
      lines.add("{who} is called {style.name}")
      if style.is_included { lines.add("{who} is included") }
      for character in style.characters { lines.add("{who} has {character}") }
      for letter, _ in style.positioned { lines.add("{who} positions {letter}") }
      for id, check in style.checks {
        report = check.report
        verdict = if report.is_approved { "approved" } else { "turned down" }
        lines.add("{who} {id}: {report.reader} {verdict} {report.date} {report.note}".trim())
        if check.is_inherited { lines.add("{who} {id} is inherited") }
        for letter in check.seen { lines.add("{who} {id} covers {letter}") }
      }
    }
  }

  for enquiry in register.enquiries {
    who = label(enquiry.id)
    lines.add("{who} is called {enquiry.name}")
    if not enquiry.text.is_empty() { lines.add("{who} reads {enquiry.text}") }
    for id in enquiry.languages { lines.add("{who} lists {id}") }
  }

  for promise in register.promises {
    lines.add("{label(promise.family)} is promised to {label(promise.enquiry)}")
  }

  lines
}

// The sample's ids are words, and those that the page makes up are UUIDs.
fn label(id: Str) -> Str {
  if id.size == 36 { "new" } else { id }
}

fn saved_facts(tab: BrowserTab) -> Set<Text> {
  facts(if tab.stored(:local, "register") is none { foundry.register() } else { saved(tab) })
}

fn gained(tab: BrowserTab) -> List<Text> {
  saved_facts(tab).difference(facts(foundry.register())).keys()
}

fn lost(tab: BrowserTab) -> List<Text> {
  facts(foundry.register()).difference(saved_facts(tab)).keys()
}

fn sample_facts(with_text: Str) -> List<Text> {
  facts(foundry.register()).keys().filter(line => line.contains(with_text))
}

test "pasting a list that drops é, and keeps e and the acute, loses French" {
  set_time_limit(2m)
  tab = open_tab("/families/marlin?tab=styles")
  tab.click("Edit Italic")
  tab.type("Character list", tab.value("Character list").replace("é", "ə"))
  expect tab.texts(css(".names")).any(names => names.contains("French"))
  tab.click("Save anyway")
  expect gained(tab) == ["marlin/italic has ə"] and lost(tab) == ["marlin/italic has é"]
}

test "recording a plan saves just its work list" {
  tab = open_tab("/families/marlin?tab=additions")
  tab.click("With 3: unlock 6")
  tab.click("Copy the work list")
  expect tab.copied()
    == "Regular: Draw ə Ə ʻ\nRegular: Position j́ J́\nItalic: Draw ə Ə ʻ\nItalic: Position j́ J́"
  tab.click("Record as done…")
  tab.click("Go ahead")
  work = ["has ə", "has Ə", "has ʻ", "positions j́", "positions J́"]
  expect gained(tab) == work.map(it => "marlin/regular {it}") + work.map(it => "marlin/italic {it}")
  expect lost(tab).is_empty()
}

test "recording an enquiry's work saves just its list" {
  tab = open_tab("/enquiries/rail-signs")
  tab.click("Record as done in Halden Text")
  tab.click("Go ahead")
  expect gained(tab) == ["ș", "Ș", "ț", "Ț"].map(it => "halden/italic has {it}")
    and lost(tab).is_empty()
}

test "ticking or unticking an accent is for one letter in one style" {
  tab = open_tab("/families/halden?tab=accents")
  tab.click("ẹ́ is positioned in Italic")
  tab.click("ọ̀ is positioned in Regular")
  expect gained(tab) == ["halden/italic positions ẹ́"]
  expect lost(tab) == ["halden/regular positions ọ̀", "halden/regular yoruba covers ọ̀"]
}

test "a check is saved as it was entered, for just the styles that are ticked" {
  tab = open_tab("/families/halden?tab=readers")
  is_approved = each(true, false)
  choice = if is_approved { "It reads well" } else { "It needs work" }
  enter_report(tab, "Yoruba in Bold: Not checked", choice, date: "2020-02-03", reader: "Tọ́lá")
  tab.type("Their comments, if any", "Tight.")
  tab.click("Record")
  verdict = if is_approved { "approved" } else { "turned down" }
  expect gained(tab)
    == ["halden/bold yoruba: Tọ́lá {verdict} 2020-02-03 Tight."]
      + sample_facts("yoruba needs ")
        .filter(it => it != "yoruba needs a reader")
        .map(it => it.replace("yoruba needs", "halden/bold yoruba covers"))
  expect lost(tab).is_empty()
}

test "removing a check leaves the style's other checks, and the other styles'" {
  tab = open_tab("/families/marlin?tab=readers")
  tab.click("Polish in Italic: Approved")
  tab.click("Remove that check")
  tab.click("Go ahead anyway")
  expect gained(tab).is_empty() and lost(tab) == sample_facts("marlin/italic polish")
}

test "a deleted accent takes its positioning, which Undo brings back and adding it again doesn't" {
  tab = open_tab("/families/halden?tab=characters")
  tab.type("Styles shown", "Italic")
  tab.click(css(".cell[aria-label$='U+0300']"))
  tab.click("Delete")
  rested_on_it: List<Text> = ["halden/italic positions ǹ", "halden/italic positions Ǹ"]
  expect gained(tab).is_empty() and lost(tab) == ["halden/italic has \u{300}"] + rested_on_it
  tab.click("Add characters")
  tab.type("New characters", "U+0300")
  tab.click("Add")
  expect gained(tab).is_empty() and lost(tab) == rested_on_it
  tab.click("Undo")
  tab.click("Undo")
  expect gained(tab).is_empty() and lost(tab).is_empty()
}

test "a deletion from every included style withdraws the claims that it breaks only if asked" {
  tab = open_tab("/families/halden?tab=characters")
  tab.click("ß U+00DF")
  tab.click("Delete")
  withdraws = each(false, true)
  if withdraws { tab.click("Stop advertising it too") }
  tab.click("Go ahead anyway")
  var expected = ["regular", "italic", "bold"].map(id => "halden/{id} has ß")
  if withdraws { expected.insert(0, "halden advertises german") }
  expect gained(tab).is_empty() and lost(tab) == expected
}

test "a new style has just its pasted list" {
  tab = open_tab("/families/marlin?tab=styles")
  tab.click("Add a style")
  tab.type("Name", "Thin")
  tab.type("Character list", "j U+0301")
  tab.click("Add anyway")
  expect gained(tab)
    == ["is called Thin", "is included", "has j", "has \u{301}"].map(it => "marlin/new {it}")
  expect lost(tab).is_empty()
}

test "a duplicate has just its source's characters and rejections" {
  (family, style) = each(("halden", "Regular"), ("marlin", "Italic"))
  tab = open_tab("/families/{family}?tab=styles")
  tab.click("Duplicate {style}")
  tab.click("Save anyway")
  source = "{family}/{style.lower_ascii()} "
  var copied =
    sample_facts("{source}has ") + sample_facts(source).filter(it => it.contains("turned down"))
  if family == "marlin" { copied.push("{source}serbian is inherited") }
  expect gained(tab)
    == ["is called {style} copy", "is included"].map(it => "{family}/new {it}")
      + copied.map(it => it.replace(source, "{family}/new "))
  expect lost(tab).is_empty()
}

test "leaving a style out keeps its records, and deleting one takes only its own" {
  tab = open_tab("/families/halden?tab=styles")
  tab.click("Include Regular")
  expect gained(tab).is_empty() and lost(tab) == ["halden/regular is included"]
  tab.click("Delete Regular")
  tab.click("Go ahead")
  expect gained(tab).is_empty() and lost(tab) == sample_facts("halden/regular ")
}

test "an edition is a copy of what wasn't cut, and its family stays as it is" {
  tab = open_tab("/families/halden/edition")
  tab.click("Bold")
  tab.click("ł U+0142")
  tab.click("Create the edition")
  copied = ["halden/regular ", "halden/italic ", "halden advertises "]
    .flat_map(start => sample_facts(start))
    .filter(
      it => not it.ends_with(" ł") and not it.ends_with(" polish") and not it.ends_with(" romanian")
    )
    .map(it => it.replace("halden", "new"))
  expect Set.of(gained(tab))
    == Set.of(copied + ["new is called Halden Text Lite", "new was cut from Halden Text"])
  expect lost(tab).is_empty()
}

test "editing a language leaves every claim and check on record" {
  tab = open_tab("/languages")
  tab.click("Edit Polish")
  tab.type("Letters that it needs", "{tab.value("Letters that it needs")} é")
  tab.click("Save anyway")
  expect gained(tab) == ["polish needs é"] and lost(tab).is_empty()
}

test "a deleted language or family takes only what was about it" {
  tab = open_tab("/enquiries/rail-signs")
  for target in ["Edit", "Remove: Polish", "Save", "Languages"] { tab.click(target) }
  tab.click("Delete Polish")
  tab.click(css("dialog button", text: "Delete"))
  expect gained(tab).is_empty() and lost(tab) == sample_facts("polish")
  tab.click("Undo")
  tab.click("Undo")
  tab.visit("/families/marlin")
  tab.click("More for this family")
  tab.click("Delete family…")
  tab.click("Delete")
  expect gained(tab).is_empty() and lost(tab) == sample_facts("marlin")
}

test "advertising and withdrawing are for one language in one family" {
  tab = open_tab("/families/fable")
  tab.click("Advertise French")
  tab.click("Advertise Polish")
  tab.click("Go ahead anyway")
  expect gained(tab) == ["fable advertises polish"] and lost(tab) == ["fable advertises french"]
}

test "promising and withdrawing are for one family and one enquiry" {
  tab = open_tab("/enquiries/rail-signs")
  tab.click("Promise Marlin Grotesk")
  expect gained(tab) == ["marlin is promised to rail-signs"] and lost(tab).is_empty()
  for target in [
    "Edit",
    "Remove: Romanian",
    "Save",
    "Promise Halden Text",
    "Withdraw the promise of Marlin Grotesk",
  ] {
    tab.click(target)
  }

  expect gained(tab) == ["halden is promised to rail-signs"]
    and lost(tab) == ["rail-signs lists romanian"]
}

test "the last 50 steps can be undone" {
  set_time_limit(2m)
  tab = open_tab("/families/marlin?tab=accents")
  for _ in 0..51 { tab.click("j́ is positioned in Italic") }
  for _ in 0..50 { tab.click("Undo") }
  expect tab.is_disabled("Undo") and gained(tab) == ["marlin/italic positions j́"]
}

test "renaming changes just the name, and a new family or language arrives with nothing else" {
  tab = open_tab("/families/halden?tab=styles")
  tab.click("Edit Regular")
  tab.type("Name", "Book")
  tab.click("Save")
  tab.click("More for this family")
  tab.click("Rename…")
  tab.type("Name", "Halden")
  tab.click("Rename")
  expect gained(tab) == ["halden is called Halden", "halden/regular is called Book"]
  tab.visit("/")
  tab.click("Add a family")
  tab.type("Name", "Quill")
  tab.click("Add")
  tab.visit("/languages")
  tab.click("Add a language")
  tab.type("Name", "Tiny")
  tab.type("Letters that it needs", "ŋ")
  tab.click("Add")
  expect gained(tab) == [
    "new is called Tiny",
    "new needs ŋ",
    "halden is called Halden",
    "halden/regular is called Book",
    "new is called Quill",
  ]
  expect lost(tab) == ["halden is called Halden Text", "halden/regular is called Regular"]
}

test "renaming a language keeps the reader that another tab has just required" {
  tab = open_tab("/languages")
  other = open_tab("/languages")
  tab.click("Edit German")
  other.click("Edit German")
  other.click("A native reader has to approve each style")
  other.click("Save anyway")
  tab.type("Name", "Deutsch")
  tab.click("Save")
  expect gained(tab) == ["german is called Deutsch", "german needs a reader"]
}

test "a check doesn't cover a letter that another tab added while it was being entered" {
  tab = open_tab("/families/marlin?tab=readers")
  other = open_tab("/languages")
  enter_report(tab, "Macedonian in Regular: Not checked", "It reads well")
  other.click("Edit Macedonian")
  other.type("Letters that it needs", "{other.value("Letters that it needs")} ђ")
  other.click("Save")
  tab.click("Record")
  expect tab.is_visible("Macedonian in Regular: Out of date")
}

// Each of these is about something that none of the others is.
type Edit =
  | rename_language
  | add_letter
  | drop_letter
  | require_reader
  | rename_style
  | add_character
  | drop_character

// Fills in an edit's form, and leaves it open.
fn begin(edit_to_make: Edit) -> BrowserTab {
  is_of_style = edit_to_make is :rename_style | :add_character | :drop_character
  tab = open_tab(if is_of_style { "/families/test?tab=styles" } else { "/languages" })
  tab.click(if is_of_style { "Edit Regular" } else { "Edit Testish" })
  list = css("dialog textarea")
  match edit_to_make {
    :rename_language | :rename_style => tab.type("Name", "Renamed")
    :add_letter | :add_character => tab.type(list, "{tab.value(list)} ə")
    :drop_letter | :drop_character => tab.type(list, tab.value(list).replace("b", ""))
    :require_reader => {
      tab.click("A native reader has to approve each style")
      tab.type("What they should look at", "The bowls.")
    }
  }

  tab
}

fn small_register() -> Register {
  Register { families: [family_of([style_with("a b")])], languages: [language_with("a b")] }
}

test "when two forms are open at once, saving the second keeps what the first saved" {
  set_time_limit(5m)
  (first, second) = (Edit.all[each(0..Edit.all.size)], Edit.all[each(0..Edit.all.size)])
  if first == second { return }
  start = saved_facts(open_with(small_register(), "/"))
  (tab, other) = (begin(first), begin(second))
  tab.click("Save")
  middle = saved_facts(tab)
  other.click("Save")
  end = saved_facts(tab)
  expect middle != start and end != middle
  expect end.has_all(middle.difference(start)) and not end.has_any(start.difference(middle))
}

test "starting over with no families keeps the languages as they are when it's confirmed" {
  tab = open_with(small_register(), "/")
  tab.click("Backups")
  tab.click("With no families")
  begin(each(Edit.rename_language, :add_letter, :drop_letter, :require_reader)).click("Save")
  languages = saved_facts(tab).filter(fact => fact.starts_with("Testish "))
  tab.click("Replace")
  expect saved_facts(tab) == languages
}

test "a language that was saved with a stray comma keeps it, through a backup and an edit" {
  earlier = Register { languages: [Language { id: "old", name: "Old", letters: ["a", ",", "b"] }] }
  expect backups.read(backups.write(earlier)) == earlier
  tab = open_with(earlier, "/languages")
  tab.click("Edit Old")
  tab.type("Name", "Older")
  tab.click("Save")
  expect saved_facts(tab).keys()
    == ["old is called Older", "old needs a", "old needs ,", "old needs b"]
}

test "another tab's save ends Undo and Redo, even after a save that failed" {
  tab = open_tab("/families/fable")
  other = open_tab("/families/marlin?tab=readers")
  tab.click("Styles")
  tab.set_storage_full(true)
  for target in ["Duplicate Black", "Save", "Duplicate Black", "Save", "Undo"] { tab.click(target) }
  expect not tab.is_disabled("Undo") and not tab.is_disabled("Redo")
  tab.set_storage_full(false)
  enter_report(other, "Polish in Regular: Approved", "It needs work", date: "2026-08-01")
  other.click("Record anyway")
  expect tab.is_disabled("Undo") and tab.is_disabled("Redo")
  tab.press("ctrl+z")
  for reloaded in [tab, other] {
    reloaded.reload()
    ask(reloaded, "Marlin Grotesk", "Polish")
    expect reloaded.texts(css(".verdict")) == ["Not in every style."]
  }
}

test "the question before replacing the register says that another tab's save ends Undo" {
  tab = open_tab("/")
  tab.click("Backups")
  tab.click(each("With no families", "With the sample"))
  expect tab.is_visible(
    "Undo can bring back what's here now, until you close or reload this tab, or another tab saves."
  )
}

type Step =
  | edit_here
  | edit_without_room
  | save_untouched_form
  | save_elsewhere
  | save_unheard
  | undo
  | redo
  | start_over_and_undo
  | discard_unreadable
  | reload

// Each of the other tab's saves adds a family, and nothing that's done here asks for one to go.
test "whatever fails or goes unheard, nothing that another tab saved is lost" {
  set_time_limit(2m)
  var rng = random.new(each(0..80)), theirs = List<Text>()
  tab = open_with(small_register(), "/families/test")
  tab.store(:local, "register.unread", "damaged")
  for at in 0..14 {
    step = Step.all[rng.below(Step.all.size)]
    match step {
      :edit_here | :edit_without_room => {
        tab.set_storage_full(step == :edit_without_room)
        tab.click("Advertise Testish")
        tab.set_storage_full(false)
      }
      :save_untouched_form => for target in ["Styles", "Edit Regular", "Save", "Coverage"] {
        tab.click(target)
      }
      :save_elsewhere | :save_unheard => {
        var latest = saved(tab)
        theirs.push("Theirs {at}")
        latest.families.push(Family { id: "{at}", name: "Theirs {at}" })
        save_as_another_tab(tab, latest, is_heard: step == :save_elsewhere)
        if step == :save_elsewhere { expect tab.is_disabled("Undo") and tab.is_disabled("Redo") }
      }
      :undo => if not tab.is_disabled("Undo") { tab.click("Undo") }
      :redo => if not tab.is_disabled("Redo") { tab.click("Redo") }
      :start_over_and_undo => {
        for target in ["Backups", "With no families", "Replace", "Undo"] { tab.click(target) }

        // An edit leaves nothing to redo, which would start over again.
        for target in ["Test Sans", "Advertise Testish"] { tab.click(target) }
      }
      :discard_unreadable => if tab.count(css(".unreadable")) > 0 {
        for target in ["Discard it…", "Discard"] { tab.click(target) }
      }
      :reload => tab.reload()
    }

    expect saved(tab).families[1..].map(it => it.name) == theirs
  }
}

test "Undo and Redo outlast a failed save, and whatever else another tab stores" {
  tab = open_with(small_register(), "/families/test")
  start = saved_facts(tab)
  tab.click("Advertise Testish")
  tab.set_storage_full(true)
  tab.click("Advertise Testish")
  tab.set_storage_full(false)
  tab.store(:local, "register.unread", "damaged")
  for target in ["Undo", "Undo"] { tab.click(target) }
  expect saved_facts(tab) == start
  tab.click("Redo")
  expect saved_facts(tab).difference(start).keys() == ["test advertises Testish"]
}

test "an overtaken tab backs up its own register, and undoes starting over to the other tab's" {
  tab = open_tab("/families/fable?tab=styles")
  other = open_tab("/families/marlin?tab=readers")
  tab.set_storage_full(true)
  for target in ["Duplicate Black", "Save"] { tab.click(target) }
  tab.set_storage_full(false)
  enter_report(other, "Polish in Regular: Approved", "It needs work")
  other.click("Record anyway")
  expect tab.texts(css(".styles h3")) == ["Black", "Black copy"]

  for target in ["Backups", "Download a backup"] { tab.click(target) }
  backup = backups.read(tab.downloads()[0].text()) else panic("it can't be read")
  expect backup.families[2].styles.map(it => it.name) == ["Black", "Black copy"]
  expect backup.families[1] == foundry.register().families[1]

  for target in ["With no families", "Replace", "Undo"] { tab.click(target) }
  expect tab.texts(css(".family-card .styles"))[2] == "Black"
  expect ask(tab, "Marlin Grotesk", "Polish")[0] == "Not in every style."
}
