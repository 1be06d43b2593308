import test_tabs { css, open_tab }
import ./helpers { ask }

with test_tabs

test "a language's row has what it needs, and the families that support it" {
  tab = open_tab("/languages")
  tab.type(css("input[type=search]"), "Dutch")
  expect tab.texts(css("tbody td"))
    == ["Dutch", "á é è ë í ï j́ ó ö ú ü", "74", "Positioning", "Halden Text", ""]
  tab.type(css("input[type=search]"), "Polish")
  expect tab.texts(css("tbody td"))[2..5] == ["70", "Reader", "Halden Text, Marlin Grotesk"]
}

test "a new language can be asked about at once" {
  tab = open_tab("/languages")
  tab.click("Add a language")
  tab.type("Name", "Sorbian")
  expect tab.is_disabled("Add")
  tab.type("Letters that it needs", "ł U+zz")
  expect tab.has_text(css("dialog .alert"), "“U+zz” isn't a code") and tab.is_disabled("Add")
  tab.type("Letters that it needs", "ł e\u{30C} b\u{301}")
  tab.click("Add a–z")
  tab.click("Add 29 capitals")
  expect tab.texts(css(".tally")) == ["58 letters. These have to be positioned: b́ B́"]
  tab.click("Add")
  expect ask(tab, "Marlin Grotesk", "Sorbian")[1] == "Accents aren't positioned for b́ B́."
}

test "asking more of a language previews the claims of every family" {
  tab = open_tab("/languages")
  tab.click("Edit German")
  tab.click("A native reader has to approve each style")
  expect tab.texts(css(".broken li span"))
    == ["in Halden Text", "in Marlin Grotesk", "in Fable Display"]
  tab.click("Save anyway")
  tab.click("Families")
  expect tab.texts(css(".claims")) == [
    "Wrongly advertised: German, Romanian",
    "Wrongly advertised: German, Serbian",
    "Wrongly advertised: German",
  ]
}

test "a new letter puts the readers' approvals out of date" {
  tab = open_tab("/languages")
  tab.click("Edit Polish")
  tab.type("Letters that it needs", "{tab.value("Letters that it needs")} é")
  expect tab.texts(css(".broken small"))[1]
    == "Regular and Italic: Its letters have changed since Zofia Wrona approved it on 2026-06-18."
}

test "a deleted language takes its claims with it" {
  tab = open_tab("/enquiries/rail-signs")
  for target in ["Edit", "Remove: Romanian", "Save", "Languages"] { tab.click(target) }
  tab.click("Delete Romanian")
  tab.click(css("dialog button", text: "Delete"))
  tab.click("Families")
  expect tab.texts(css(".claims"))[0] == "Every advertised claim holds"
  expect tab.texts(css(".count"))[0] == "38 of 63 languages"
}
