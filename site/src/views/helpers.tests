// Steps that the tests of several screens take.
import test_tabs { BrowserTab, css, role }

// Leaves the tab on the new enquiry's screen.
pub fn add_enquiry(tab: BrowserTab, name: Str, languages: [Text], text: Str) {
  tab.click("Enquiries")
  tab.click("Add an enquiry")
  tab.type("Name", name)
  for language in languages { choose_language(tab, language) }
  tab.type("Their text", text)
  tab.click("Add")
}

pub fn choose_language(tab: BrowserTab, name: Str) {
  tab.type(role(:field, "Their languages"), name)
  tab.press("enter")
}

// Each family's name and answer, in the order that they're listed.
pub fn answers(tab: BrowserTab) -> List<Text> { tab.texts(css(".offer > header")) }

pub fn in_offer(tab: BrowserTab, family: Str, selector: Str) -> List<Text> {
  tab.texts(css(".offer[aria-label='{family}'] :is({selector})"))
}

pub fn promise_brewery(tab: BrowserTab) {
  add_enquiry(tab, "Brewery", ["Danish"], "Øl ½")
  tab.click("Promise Fable Display")
}
