import test_tabs { BrowserTab, css, open_tab, role }
import ./helpers { add_enquiry, answers, choose_language }

with test_tabs

const pick_or_clear: Text = "Pick a language, or clear the box under “Their languages”."

fn listed(tab: BrowserTab) -> Text {
  tab.texts(css("hgroup > p")).join("").replace(", with no text", "")
}

fn type_language(tab: BrowserTab, text: Str) { tab.type(role(:field, "Their languages"), text) }

test "spaces around a language's name are ignored, and so is its case" {
  tab = open_tab("/")
  add_enquiry(tab, "Signs", ["Danish", each(" polish ", "Polish ")], "")
  expect listed(tab) == "Danish and Polish"
  expect answers(tab) == ["Halden Text Yes.", "Marlin Grotesk Yes.", "Fable Display No."]
}

test "Enter picks the language with just that name, and otherwise the first that has the words" {
  tab = open_tab("/")
  add_enquiry(tab, "Kazan", ["Tatar"], "")
  expect listed(tab) == "Tatar" and tab.texts(css(".offer .verdict")) == ["No.", "No.", "No."]
  add_enquiry(tab, "Crimea", ["Crim"], "")
  expect listed(tab) == "Crimean Tatar"
}

test "an enquiry isn't saved while there are words in the box, and trying says why" {
  is_new = each(true, false)
  tab = open_tab(if is_new { "/enquiries" } else { "/enquiries/rail-signs" })
  tab.click(if is_new { "Add an enquiry" } else { "Edit" })
  tab.type("Name", "Signs")
  choose_language(tab, "Danish")
  (words, uses_enter) = each(("Slovenian", true), ("Polish", false))
  save = if is_new { "Add" } else { "Save" }
  type_language(tab, words)
  expect tab.count(css("dialog .alert")) == 0
  if uses_enter { tab.press("enter") } else { tab.click(save) }
  expect tab.texts(css("dialog .alert")) == [pick_or_clear]
  expect tab.stored(:local, "register") is none

  type_language(tab, each("", "  "))
  expect tab.count(css("dialog .alert")) == 0
  if uses_enter { tab.press("enter") } else { tab.click(save) }
  expect tab.count(css("dialog")) == 0
  expect listed(tab) == if is_new { "Danish" } else { "Czech, Danish, Polish and Romanian" }
}
