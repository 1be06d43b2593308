// Reads what's saved as a list of facts, so that a test can say all that a step changed.
import test_tabs { BrowserTab }
import ./rules/helpers as rule_helpers { family_of, language_with, style_with }
import ./rules/register { Register }
import ./sample/foundry
import ./views/helpers as page_helpers { saved }

// Everything in a register, as a line for each fact.
pub fn facts(register: Register) -> Set<Text> {
  var lines = Set<Text>()
  for language in register.languages {
    who = label(language.id)
    lines.add("{who} is called {language.name}")
    if language.needs_reader { lines.add("{who} needs a reader") }
    if not language.note.is_empty() { lines.add("{who} notes: {language.note}") }
    for letter in language.letters { lines.add("{who} needs {letter}") }
  }

  for family in register.families {
    lines.add("{label(family.id)} is called {family.name}")
    if family.cut_from is some(source) { lines.add("{label(family.id)} was cut from {source}") }
    for id in family.advertised { lines.add("{label(family.id)} advertises {id}") }
    for style in family.styles {
      who = "{label(family.id)}/{label(style.id)}"
      lines.add("{who} is called {style.name}")
      if style.is_included { lines.add("{who} is included") }
      for character in style.characters { lines.add("{who} has {character}") }
      for letter, _ in style.positioned { lines.add("{who} positions {letter}") }
      for id, check in style.checks {
        report = check.report
        verdict = if report.is_approved { "approved" } else { "turned down" }
        lines.add("{who} {id}: {report.reader} {verdict} {report.date} {report.note}".trim())
        if check.is_inherited { lines.add("{who} {id} is inherited") }
        for letter in check.seen { lines.add("{who} {id} covers {letter}") }
      }
    }
  }

  for enquiry in register.enquiries {
    who = label(enquiry.id)
    lines.add("{who} is called {enquiry.name}")
    if not enquiry.text.is_empty() { lines.add("{who} reads {enquiry.text}") }
    for id in enquiry.languages { lines.add("{who} lists {id}") }
  }

  for promise in register.promises {
    lines.add("{label(promise.family)} is promised to {label(promise.enquiry)}")
  }

  lines
}

// The sample's ids are words, and those that the page makes up are UUIDs.
fn label(id: Str) -> Str {
  if id.size == 36 { "new" } else { id }
}

pub fn saved_facts(tab: BrowserTab) -> Set<Text> {
  facts(if tab.stored(:local, "register") is none { foundry.register() } else { saved(tab) })
}

pub fn gained(tab: BrowserTab) -> List<Text> {
  saved_facts(tab).difference(facts(foundry.register())).keys()
}

pub fn lost(tab: BrowserTab) -> List<Text> {
  facts(foundry.register()).difference(saved_facts(tab)).keys()
}

pub fn small_register() -> Register {
  Register { families: [family_of([style_with("a b")])], languages: [language_with("a b")] }
}
