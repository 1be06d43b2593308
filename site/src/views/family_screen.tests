import test_tabs { css, open_tab }

with test_tabs

test "a family can be added, renamed and deleted, and each step is saved" {
  tab = open_tab("/")
  tab.click("Add a family")
  expect tab.is_disabled("Add")
  tab.type("Name", "fable display")
  expect tab.is_visible("There's already one called “Fable Display”.") and tab.is_disabled("Add")
  tab.type("Name", " Quill ")
  tab.click("Add")
  expect tab.texts(css(".facts")) == ["Supports 0 of 64 languages in 0 included styles"]
  tab.click("More for this family")
  tab.click("Rename…")
  tab.type("Name", "Quill Sans")
  tab.click("Rename")
  tab.reload()
  expect tab.texts(css("h1")) == ["Quill Sans"]
  tab.click("More for this family")
  tab.click("Delete family…")
  tab.click("Delete")
  expect tab.texts(css(".family-card h3")) == ["Halden Text", "Marlin Grotesk", "Fable Display"]
  tab.back()
  expect tab.is_visible("There's no such family")
}
