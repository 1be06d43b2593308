import test_tabs { css, open_tab }

with test_tabs

test "missing characters are ranked by what they'd unlock" {
  tab = open_tab("/families/halden?tab=additions")
  expect tab.texts(css("tbody tr:nth-child(1) td"))
    == ["1", "ʻ Draw U+02BB", "Hawaiian, Samoan and Tongan", "Uzbek (1 to go)", "Every style"]
  expect tab.texts(css("tbody tr:nth-child(2) td"))
    == ["2", "ə Ə Draw U+0259 U+018F", "Azerbaijani", "", "Every style"]
  tab.type(css("input[type=search]"), "U+0219")
  expect tab.texts(css("tbody td"))[1..]
    == ["ș Ș Draw U+0219 U+0218", "", "Romanian (1 to go)", "Italic"]
}

test "a family with no included style has nothing to rank" {
  tab = open_tab("/families/fable?tab=styles")
  tab.click("Include Black")
  tab.click("Go ahead anyway")
  tab.click("What to add")
  expect tab.is_visible("Include a style, and this will show what to add to it.")
}

test "the last letter of a language that needs a reader isn't said to unlock it" {
  tab = open_tab("/families/marlin?tab=characters")
  tab.click("ł U+0142")
  tab.click("Delete")
  tab.click("Go ahead anyway")
  tab.click("What to add")
  tab.type(css("input[type=search]"), "U+0142")
  expect tab.texts(css("tbody td"))[1..3]
    == ["ł Draw U+0142", "Leaves Polish needing only a reader"]
}
