import test_tabs { css, open_tab }

with test_tabs

test "a combination counts once it's ticked in every included style" {
  tab = open_tab("/families/marlin?tab=accents")
  expect tab.texts(css("tbody tr:first-child td")) == ["j́", "j + ◌́", "Dutch", "", ""]
  for box in [
    "j́ is positioned in Regular",
    "J́ is positioned in Regular",
    "j́ is positioned in Italic",
  ] {
    tab.click(box)
    expect tab.texts(css(".facts")) == ["Supports 42 of 64 languages in 2 included styles"]
  }

  tab.click("J́ is positioned in Italic")
  expect tab.texts(css(".facts")) == ["Supports 43 of 64 languages in 2 included styles"]
}

test "unticking one that a claim rests on is previewed" {
  tab = open_tab("/families/halden?tab=accents")
  expect tab.texts(css("tbody tr:first-child td")).last() == "Lacks parts"
  tab.click("j́ is positioned in Bold")
  expect tab.texts(css(".broken li"))
    == ["Dutch in Halden Text Bold: Accents aren't positioned for j́."]
  tab.click("Cancel")
  expect tab.is_checked("j́ is positioned in Bold")
}

test "a family with no separate accents has nothing to position" {
  tab = open_tab("/families/fable?tab=accents")
  expect tab.has_text(css("main"), "There's nothing to position")
}

test "a style that loses a letter's own character can build it from parts" {
  tab = open_tab("/families/halden?tab=characters")
  tab.type("Styles shown", "Bold")
  tab.click("ů U+016F")
  tab.click("Delete")
  tab.click("Go ahead anyway")
  tab.click("Accents")
  tab.type(css("input[type=search]"), "Czech")
  expect tab.texts(css("tbody td"))
    == ["ů", "u + ◌̊", "Czech", "Has its own", "Has its own", "", "Lacks parts"]
  expect tab.texts(css(".facts")) == ["Supports 37 of 64 languages in 3 included styles"]
  tab.click("ů is positioned in Bold")
  expect tab.texts(css(".facts")) == ["Supports 38 of 64 languages in 3 included styles"]
}
