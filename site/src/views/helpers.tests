// Steps that the tests of several screens take.
import test_tabs { BrowserTab, role }

// Leaves the tab on the new enquiry's screen.
pub fn add_enquiry(tab: BrowserTab, name: Str, languages: [Text], text: Str) {
  tab.click("Enquiries")
  tab.click("Add an enquiry")
  tab.type("Name", name)
  for language in languages { choose_language(tab, language) }
  tab.type("Their text", text)
  tab.click("Add")
}

pub fn choose_language(tab: BrowserTab, name: Str) {
  tab.type(role(:field, "Their languages"), name)
  tab.press("enter")
}
