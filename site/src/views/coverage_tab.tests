import test_tabs { css, open_tab }

with test_tabs

test "a language's row has the family's standing, and what each included style lacks" {
  tab = open_tab("/families/halden")
  expect tab.count(css("tbody tr")) == 64
  tab.type(css("input[type=search]"), "Romanian")
  expect tab.texts(css("tbody td"))
    == ["Romanian", "", "Missing characters", "Supported", "ș Ș ț Ț", "Supported"]
  tab.type(css("input[type=search]"), "Yoruba")
  expect tab.texts(css("tbody td"))
    == ["Yoruba", "", "Needs positioning", "Supported", "ẹ́ Ẹ́ ẹ̀ Ẹ̀ ọ́ Ọ́ +2", "Not checked"]
  tab.click("Yoruba")
  expect tab.texts(css("dialog .verdict")) == ["Not in every style."]
}

test "a failing claim is pointed out until it's withdrawn" {
  tab = open_tab("/families/halden")
  expect tab.texts(css(".failing p"))
    == ["Romanian is advertised, but isn't supported. Italic: Missing ș Ș ț Ț."]
  expect tab.is_checked("Advertise Romanian")
  tab.click("Stop advertising Romanian")
  expect tab.count(css(".failing")) == 0 and not tab.is_checked("Advertise Romanian")
}

test "advertising an unsupported language needs a second yes" {
  tab = open_tab("/families/fable")
  tab.click("Advertise Polish")
  expect tab.texts(css(".broken b")) == ["Polish"]
  tab.click("Cancel")
  expect not tab.is_checked("Advertise Polish") and tab.is_disabled("Undo")
  tab.click("Advertise Polish")
  tab.click("Go ahead anyway")
  expect tab.is_checked("Advertise Polish") and tab.count(css(".failing")) == 1
}

test "the supported languages can be advertised together, and copied" {
  tab = open_tab("/families/fable")
  tab.click("Advertise French")
  tab.click("Advertise German")
  tab.click("Copy supported")
  names = (tab.copied() else "").split_text(", ").list()
  expect names.size == 19 and names.has("French") and not names.has("Dutch")
  tab.click("Advertise 2 more")
  expect tab.is_checked("Advertise French") and tab.is_checked("Advertise German")
  expect not tab.is_checked("Advertise Dutch")
}
