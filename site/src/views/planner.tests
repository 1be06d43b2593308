import test_tabs { css, open_tab }
import ../rules/helpers { acute, family_of, language_with, style_with }
import ../rules/language { Language }
import ../rules/register { Register }
import ./helpers as page_helpers { open_with }

with test_tabs

// By hand: ʻ gives three, ə one and ʼ one more. After those, ș ț give one for two additions, and
// ɓ ɗ ƴ ƙ two for four.
test "the chart has the most that each number of additions can unlock" {
  tab = open_tab("/families/halden?tab=additions")
  expect tab.texts(css(".gain"))[..9] == ["+3", "+4", "+5", "+5", "+6", "+6", "+7", "+7", "+8"]
  tab.click("With 5: unlock 6")
  expect tab.texts(css(".plan h2")) == ["5 additions would unlock 6 languages"]
  expect tab.texts(css(".sorts span")) == ["ə Ə", "ʼ", "ʻ", "ș Ș", "ț Ț"]
  expect tab.texts(css(".unlocks li"))
    == ["Azerbaijani", "Hawaiian", "Romanian", "Samoan", "Tongan", "Uzbek"]
  expect tab.texts(css(".mends")) == ["That would make good what's advertised for Romanian."]
  tab.click("Copy the work list")
  expect tab.copied() == "Regular: Draw ə Ə ʼ ʻ\nItalic: Draw ə Ə ʼ ʻ ș Ș ț Ț\nBold: Draw ə Ə ʼ ʻ"
}

test "recording a plan gives just the languages that it promised" {
  tab = open_tab("/families/marlin?tab=additions")
  tab.click("With 3: unlock 6")
  promised: List<Text> = ["Azerbaijani", "Dutch", "Hawaiian", "Samoan", "Tongan", "Uzbek"]
  expect tab.texts(css(".unlocks li")) == promised
  expect tab.texts(css(".sorts li")) == ["ə Ə Draw", "j́ J́ Position", "ʻ Draw"]
  tab.click("Record as done…")
  tab.click("Go ahead")
  expect tab.texts(css(".facts")) == ["Supports 48 of 64 languages in 2 included styles"]
  expect not tab.texts(css(".unlocks li")).any(name => promised.has(name))
}

test "a plan that completes a checked language's letters doesn't count it as unlocked" {
  tab = open_tab("/families/marlin?tab=characters")
  tab.click("ł U+0142")
  tab.click("Delete")
  tab.click("Go ahead anyway")
  tab.click("What to add")
  tab.click("With 4: unlock 6")
  expect tab.texts(css(".readies")) == ["Polish would then need only a native reader."]
  tab.click("Record as done…")
  tab.click("Go ahead")
  expect tab.texts(css(".facts")) == ["Supports 47 of 64 languages in 2 included styles"]
}

test "the bars are to scale, and a plan uses no more additions than it needs" {
  tab = open_tab("/families/halden?tab=additions")
  for (budget, percent) in [(1, 28), (5, 56), (12, 85)] {
    style = tab.attribute(css(".chart button:nth-child({budget}) .unlocked"), "style") else ""
    expect style.contains("height: {percent}%")
  }

  tab.click("With 4: unlock 5")
  expect tab.texts(css(".plan h2")) == ["3 additions would unlock 5 languages"]
  expect tab.texts(css(".assurance")) == ["No choice of 4 from the ranking would unlock more."]
}

test "the page vouches for a plan only if every choice was ruled out" {
  has_shortcut = each(false, true)
  languages: List<Language> = [
    language_with("ẹ{acute}"),
    language_with(if has_shortcut { "ɛ\u{323}" } else { "ɛ\u{300}" }, name: "Other"),
  ]

  families: List<Family> = [family_of([style_with("e ɛ {acute}")])]
  tab = open_with(Register { families, languages }, "/families/test?tab=additions")
  tab.click("With 1: unlock 0")
  expect tab.texts(css(".plan h2")) == [
    if has_shortcut {
      "Nothing was found within 1 addition"
    } else {
      "Nothing is within 1 addition"
    },
  ]
  tab.click("With 3: unlock 1")
  expect tab.has_text(
    css(".assurance"),
    if has_shortcut { "Not every choice could be tried." } else { "No choice of 3" },
  )
}
