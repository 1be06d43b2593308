import test_tabs { css, open_tab, role }

with test_tabs

test "an edition's failing claims are previewed, and left off it" {
  tab = open_tab("/families/halden")
  tab.click("Cut a smaller edition")
  expect tab.texts(css(".sizes dd")) == ["3 of 3", "359 of 359", "38 of 39"]
  expect tab.texts(css(".already")) == ["Failing already in Halden Text: Romanian."]
  tab.click("Cut all of Other Latin")
  tab.click("ő U+0151")
  expect tab.texts(css(".broken b")) == ["Hungarian", "Welsh"]
  expect tab.texts(css(".sizes dd")) == ["3 of 3", "340 of 359", "36 of 39"]
  tab.click("Create the edition")
  expect tab.texts(css("h1")) == ["Halden Text Lite"] and tab.count(css(".failing")) == 0
  expect tab.texts(css(".facts"))
    == ["Supports 36 of 64 languages in 3 included styles. Cut from Halden Text"]
  expect tab.is_checked("Advertise Polish") and not tab.is_checked("Advertise Welsh")
  tab.visit("/families/halden")
  expect tab.texts(css(".facts")) == ["Supports 38 of 64 languages in 3 included styles"]
}

test "an edition without the weakest style supports more" {
  tab = open_tab("/families/halden/edition")
  tab.click("Italic")
  expect tab.texts(css(".gained")) == ["Support gained: Romanian."]
    and tab.count(css(".already")) == 0
  expect tab.texts(css(".sizes dd")) == ["2 of 3", "359 of 359", "39 of 39"]
}

test "an edition can be cut to the languages that it's for" {
  tab = open_tab("/families/fable/edition")
  expect tab.is_disabled("Cut the letters that these don't use")
  tab.type("Languages to keep", "germ")
  tab.click(role(:option, "German"))
  tab.click("Cut the letters that these don't use")
  expect tab.texts(css(".names")) == [
    "Afrikaans, Albanian, Basque, Catalan, Danish, Estonian, Faroese, Finnish, French, Icelandic, Irish, Italian, Norwegian, Portuguese, Spanish, Swedish in Fable Display Lite",
  ]
  tab.click("Why each fails")
  expect tab.count(css(".broken b")) == 16
  expect not tab.texts(css(".broken b")).any(name => name is "German" | "English" | "Swahili")
}

test "an edition needs a name of its own, and something in it" {
  tab = open_tab("/families/fable/edition")
  tab.type("Name", "Halden Text")
  expect tab.is_visible("There's already one called “Halden Text”.")
    and tab.is_disabled("Create the edition")
  tab.type("Name", "Fable Small")
  expect not tab.is_disabled("Create the edition")
  tab.click("Black")
  expect tab.is_visible("Keep at least one style, and one character.")
    and tab.is_disabled("Create the edition")
}

test "the grid has only the characters of the styles that are kept" {
  tab = open_tab("/families/halden/edition")
  expect tab.count(css(".cell.partial")) == 4
  tab.click("Regular")
  tab.click("Bold")
  expect tab.count(css(".cell")) == 355 and tab.count(css(".cell.partial")) == 0
}

test "cutting to a language keeps an accent that has yet to be positioned for it" {
  tab = open_tab("/families/marlin/edition")
  tab.type("Languages to keep", "Dutch")
  tab.click(role(:option, "Dutch"))
  tab.click("Cut the letters that these don't use")
  expect tab.attribute(css(".cell[aria-label$='U+0300']"), "aria-pressed") == "true"
  expect tab.attribute(css(".cell[aria-label$='U+0301']"), "aria-pressed") == "false"
}

test "cutting to languages replaces its own cuts, and keeps those that were picked by hand" {
  tab = open_tab("/families/fable/edition")
  cells = ["€ U+20AC", "å U+00E5", "ø U+00F8"]
  for cell in cells[..2] { tab.click(cell) }
  for (name, is_cut) in [("German", "true"), ("Danish", "false")] {
    tab.type("Languages to keep", name)
    tab.click(role(:option, name))
    tab.click("Cut the letters that these don't use")
    expect cells.map(cell => tab.attribute(cell, "aria-pressed") else "")
      == ["true", "true", is_cut]
  }
}
