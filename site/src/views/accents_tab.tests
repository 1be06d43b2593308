import test_tabs { css, open_tab }
import ./helpers { add_enquiry, answers }

with test_tabs

test "a combination counts once it's ticked in every included style" {
  tab = open_tab("/families/marlin?tab=accents")
  expect tab.texts(css("tbody tr:first-child td")) == ["j́", "j + ◌́", "Dutch", "", ""]
  for box in [
    "j́ is positioned in Regular",
    "J́ is positioned in Regular",
    "j́ is positioned in Italic",
  ] {
    tab.click(box)
    expect tab.texts(css(".facts")) == ["Supports 42 of 64 languages in 2 included styles"]
  }

  tab.click("J́ is positioned in Italic")
  expect tab.texts(css(".facts")) == ["Supports 43 of 64 languages in 2 included styles"]
}

test "unticking one that a claim rests on is previewed" {
  tab = open_tab("/families/halden?tab=accents")
  expect tab.texts(css("tbody tr:first-child td")).last() == "Lacks parts"
  tab.click("j́ is positioned in Bold")
  expect tab.texts(css(".broken li"))
    == ["Dutch in Halden Text Bold: Accents aren't positioned for j́."]
  tab.click("Cancel")
  expect tab.is_checked("j́ is positioned in Bold")
}

test "a family with no separate accents has nothing to position" {
  tab = open_tab("/families/fable?tab=accents")
  expect tab.has_text(css("main"), "There's nothing to position")
}

test "a style that loses a letter's own character can build it from parts" {
  tab = open_tab("/families/halden?tab=characters")
  tab.type("Styles shown", "Bold")
  tab.click("ů U+016F")
  tab.click("Delete")
  tab.click("Go ahead anyway")
  tab.click("Accents")
  tab.type(css("input[type=search]"), "Czech")
  expect tab.texts(css("tbody td"))
    == ["ů", "u + ◌̊", "Czech", "Has its own", "Has its own", "", "Lacks parts"]
  expect tab.texts(css(".facts")) == ["Supports 37 of 64 languages in 3 included styles"]
  tab.click("ů is positioned in Bold")
  expect tab.texts(css(".facts")) == ["Supports 38 of 64 languages in 3 included styles"]
}

test "a letter that only an enquiry's text needs is offered, and counts once it's positioned" {
  tab = open_tab("/")
  add_enquiry(tab, "Tones", [], "m\u{300}")
  expect answers(tab) == ["Fable Display No.", "Halden Text No.", "Marlin Grotesk No."]
  accents = open_tab("/families/halden?tab=accents")
  accents.type(css("input[type=search]"), "Tones")
  expect accents.texts(css("tbody td"))
    == ["m\u{300}", "m + ◌\u{300}", "Tones (enquiry)", "", "", "", "Lacks parts"]
  accents.click("m\u{300} is positioned in Regular")
  accents.click("m\u{300} is positioned in Bold")
  expect answers(tab)[0] == "Halden Text Not in every style."
  accents.click("m\u{300} is positioned in Italic")
  expect answers(tab)[0] == "Halden Text Yes."
}

test "a letter that a language and an enquiry both need is offered once, naming each" {
  tab = open_tab("/")
  add_enquiry(tab, "Menu", [], "j\u{301}")
  tab.visit("/families/marlin?tab=accents")
  tab.type(css("input[type=search]"), "Menu")
  expect tab.texts(css("tbody td")) == ["j́", "j + ◌́", "Dutch, Menu (enquiry)", "", ""]
}

test "a positioned letter that gains its own character stays ticked, until it's unticked" {
  tab = open_tab("/families/halden?tab=characters")
  tab.type("Styles shown", "Regular")
  tab.click("Add characters")
  tab.type("New characters", "ǹ")
  for target in ["Add", "Accents"] { tab.click(target) }
  tab.type(css("input[type=search]"), "Yoruba")
  expect tab.is_checked("ǹ is positioned in Regular")
  tab.click("ǹ is positioned in Regular")
  expect tab.count(css("dialog")) == 0
  expect tab.texts(css("tbody tr:nth-child(9) td"))
    == ["ǹ", "n + ◌̀", "Yoruba", "Has its own", "", "", "Lacks parts"]
}
