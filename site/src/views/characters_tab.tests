import test_tabs { css, open_tab }

with test_tabs

test "the grid has every character, and marks those that only some styles have" {
  tab = open_tab("/families/halden?tab=characters")
  expect tab.count(css(".cell")) == 359
  expect tab.texts(css(".cell.partial")) == ["Ș", "ș", "Ț", "ț"]
  tab.type("Styles shown", "Italic")
  expect tab.texts(css(".character-count")) == ["355 characters"]
}

test "picking characters previews the claims that would fail, and deletes nothing" {
  tab = open_tab("/families/fable?tab=characters")
  tab.click("€ U+20AC")
  expect tab.is_visible("This breaks no advertised claim.")
  tab.click("ø U+00F8")
  expect tab.texts(css(".broken b")) == ["Danish", "Faroese", "Norwegian"]
  tab.click("ø U+00F8")
  expect tab.count(css(".broken")) == 0
  tab.click("Keep them")
  expect tab.count(css(".cell[aria-pressed=true]")) == 0 and tab.is_disabled("Undo")
}

test "a deletion from one style breaks the family's claims, until it's undone" {
  tab = open_tab("/families/halden?tab=characters")
  tab.type("Styles shown", "Bold")
  tab.click("ł U+0142")
  tab.click("Delete")
  expect tab.texts(css("dialog .broken li")) == ["Polish in Halden Text Bold: Missing ł."]
  tab.click("Go ahead anyway")
  expect tab.texts(css(".facts")) == ["Supports 37 of 64 languages in 3 included styles"]
  tab.type("Styles shown", "Every included style")
  expect tab.texts(css(".cell.partial")) == ["ł", "Ș", "ș", "Ț", "ț"]
  tab.click("Undo")
  expect tab.texts(css(".facts")) == ["Supports 38 of 64 languages in 3 included styles"]
  expect tab.count(css(".cell[aria-pressed=true]")) == 0
}

test "deleting an accent breaks the languages whose combinations use it" {
  tab = open_tab("/families/halden?tab=characters")
  tab.click("Cut all of Separate accents")
  expect tab.texts(css(".broken li"))
    == ["Dutch in Halden Text Regular, Italic and Bold: Missing j́ J́."]
}

test "added characters go to each style that's shown" {
  tab = open_tab("/families/halden?tab=characters")
  tab.click("Add characters")
  tab.type("New characters", "ʻ")
  expect tab.texts(css(".gained")) == ["Support gained: Hawaiian, Samoan and Tongan."]
  tab.click("Add")
  expect tab.texts(css(".facts")) == ["Supports 41 of 64 languages in 3 included styles"]
  tab.type("Styles shown", "Bold Italic")
  expect tab.texts(css(".character-count")) == ["206 characters"]
}

test "a huge group is drawn a part at a time, and cut whole" {
  tab = open_tab("/families/fable?tab=characters")
  tab.click("Add characters")
  tab.type("New characters", "U+4E00-51E7")
  tab.click("Add")
  expect tab.count(css(".cell")) == 206 + 300
  tab.click("Show more of Han")
  expect tab.count(css(".cell")) == 206 + 600
  tab.click("Cut all of Han")
  expect tab.is_visible("Delete 1,000 characters from every included style?")
}

test "keeping one group leaves the others cut" {
  tab = open_tab("/families/halden?tab=characters")
  tab.click("Cut all of Other Latin")
  tab.click("Cut all of Separate accents")
  tab.click("Keep all of Other Latin")
  expect tab.count(css(".cell[aria-pressed=true]")) == 14
}

test "a language that isn't advertised is listed as lost, and needs no second yes" {
  tab = open_tab("/families/fable")
  tab.click("Advertise German")
  tab.click("Characters")
  tab.click("ß U+00DF")
  expect tab.texts(css(".lost")) == ["Support lost, though not advertised: German."]
  tab.click("Delete")
  expect tab.texts(css(".facts")) == ["Supports 18 of 64 languages in 1 included style"]
}

test "five failing claims are shown with their reasons, and six have theirs folded away" {
  tab = open_tab("/families/fable?tab=characters")
  for target in ["å U+00E5", "ø U+00F8"] { tab.click(target) }
  expect tab.texts(css(".broken li")) == [
    "Danish in Fable Display Black: Missing ø å.",
    "Faroese in Fable Display Black: Missing ø.",
    "Finnish in Fable Display Black: Missing å.",
    "Norwegian in Fable Display Black: Missing ø å.",
    "Swedish in Fable Display Black: Missing å.",
  ]
  expect tab.count(css(".broken details")) == 0
  tab.click("ß U+00DF")
  expect tab.texts(css(".names"))
    == ["Danish, Faroese, Finnish, German, Norwegian, Swedish in Fable Display"]
  expect not tab.is_visible("Black: Missing ß.")
  tab.click("Why each fails")
  expect tab.is_visible("Black: Missing ß.") and tab.count(css("details small")) == 6
}
