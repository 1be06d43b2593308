// Steps that the tests of several screens take.
import json
import test_tabs { BrowserTab, css, open_blank_tab, role }
import ../rules/register { Register }

pub fn open_with(register: Register, address: Str) -> BrowserTab {
  open_with_text(json.encode(register), address)
}

// The text needn't be a register that can be read.
pub fn open_with_text(text: Str, address: Str) -> BrowserTab {
  tab = open_blank_tab()
  tab.store(:local, "register", text)
  tab.visit(address)
  tab
}

pub fn saved(tab: BrowserTab) -> Register {
  text = tab.stored(:local, "register") else panic("nothing is saved")
  json.try_decode<Register>(text) else panic("what was saved can't be read")
}

// A tab that's busy or frozen doesn't hear of such a save at once.
pub fn save_as_another_tab(tab: BrowserTab, register: Register, is_heard: Bool = true) {
  tab.store(:local, "register", json.encode(register), is_heard: is_heard)
}

// Stops at whatever the page says about the file.
pub fn choose_backup(tab: BrowserTab, backup: [u8], name: Str = "backup.json") {
  tab.add_file(name, "application/json", backup)
  tab.click("Backups")
  tab.type(css("input[type=file]"), name)
}

pub fn open_backup(tab: BrowserTab, backup: [u8]) {
  choose_backup(tab, backup)
  tab.click("Replace")
}

// Asks the first screen's question. Returns the verdict, and then each style's reason.
pub fn ask(tab: BrowserTab, family: Str, language: Str) -> ignorable List<Text> {
  tab.click("Families")
  tab.type("Family", family)
  tab.type("Language", language)
  tab.texts(css(".verdict, .reason"))
}

// Fills in the form that a cell under Readers opens, and leaves it open. The date starts as today.
pub fn enter_report(
  tab: BrowserTab,
  cell: Str,
  verdict: Str,
  date: Str? = none,
  reader: Str = "Ana",
) {
  tab.click(cell)
  tab.type("Reader's name", reader)
  if date is some(day) { tab.type("Date", day) }
  tab.click(verdict)
}

// Leaves the tab on the new enquiry's screen.
pub fn add_enquiry(tab: BrowserTab, name: Str, languages: [Text], text: Str) {
  tab.click("Enquiries")
  tab.click("Add an enquiry")
  tab.type("Name", name)
  for language in languages { choose_language(tab, language) }
  tab.type("Their text", text)
  tab.click("Add")
}

pub fn choose_language(tab: BrowserTab, name: Str) {
  tab.type(role(:field, "Their languages"), name)
  tab.press("enter")
}

// Each family's name and answer, in the order that they're listed.
pub fn answers(tab: BrowserTab) -> List<Text> { tab.texts(css(".offer > header")) }

pub fn in_offer(tab: BrowserTab, family: Str, selector: Str) -> List<Text> {
  tab.texts(css(".offer[aria-label='{family}'] :is({selector})"))
}

pub fn promise_brewery(tab: BrowserTab) {
  add_enquiry(tab, "Brewery", ["Danish"], "Øl ½")
  tab.click("Promise Fable Display")
}

// Fills in the form for a new language, and leaves it open.
pub fn begin_language(tab: BrowserTab, name: Str, letters: Str) {
  tab.click("Languages")
  tab.click("Add a language")
  tab.type("Name", name)
  tab.type("Letters that it needs", letters)
}
