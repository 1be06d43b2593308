import test_tabs { css, open_tab }
import ./helpers { add_enquiry, answers, choose_language, in_offer }

with test_tabs

const caveat = "Only the text's letters were checked, and not its language."

test "Rail signs lists each family's answer, and why each style falls short" {
  tab = open_tab("/enquiries/rail-signs")
  expect answers(tab)
    == ["Marlin Grotesk Yes.", "Halden Text Not in every style.", "Fable Display No."]
  expect in_offer(tab, "Halden Text", ".summary, .findings h3, .reason, .left-out") == [
    "Halden Text meets this enquiry in Regular and Bold, but not in Italic. It lacks 4 different letters.",
    "Regular",
    "Supports each language.",
    "Italic",
    "Romanian: Missing ș Ș ț Ț.",
    "Bold",
    "Supports each language.",
    "Not included, and so not counted: Bold Italic.",
  ]
  expect in_offer(tab, "Fable Display", ".reason").size == 3 and tab.count(css(".caveat")) == 0
  tab.click("Details of Fable Display")
  expect in_offer(tab, "Fable Display", ".reason").is_empty()
}

test "a text with no language is checked letter by letter, composed or apart, and says so" {
  tab = open_tab("/")
  add_enquiry(tab, "Tram", [], "{each("Łódź", "Ło\u{301}dz\u{301}")}, a-z U+0151")
  expect tab.texts(css(".facts")) == ["No language, with a text of 13 different letters"]
  expect answers(tab) == ["Halden Text Yes.", "Marlin Grotesk Yes.", "Fable Display No."]
  expect tab.texts(css(".caveat")) == [caveat, caveat, caveat]
  expect in_offer(tab, "Fable Display", ".reason") == ["The text: Missing Ł ź."]
  expect tab.texts(css("mark")) == ["Ł", "ź"] and tab.count(css("mark.missing")) == 2
  tab.click("Copy a reply for Fable Display")
  expect tab.copied()
    == "No. Fable Display doesn't meet this enquiry in any style.\n{caveat}\n\nBlack\n- The text: Missing Ł ź."
  for family in ["Halden Text", "Marlin Grotesk"] {
    tab.click("Copy a reply for {family}")
    expect (tab.copied() else "").lines()[1] == caveat
  }
}

test "a letter that isn't positioned is told apart from one that's missing" {
  tab = open_tab("/")
  add_enquiry(tab, "River", [], "Ọ\u{300}ṣun")
  expect answers(tab)
    == ["Halden Text Not in every style.", "Fable Display No.", "Marlin Grotesk No."]
  expect in_offer(tab, "Halden Text", ".reason") == [
    "Sets every letter of the text.",
    "The text: Accents aren't positioned for Ọ\u{300}.",
    "Sets every letter of the text.",
  ]
  expect tab.texts(css("mark.loose")) == ["Ọ\u{300}"]
  expect in_offer(tab, "Fable Display", "mark.missing") == ["Ọ\u{300}ṣ"]
}

test "staff see who turned a style down and why, and a reply has only the date" {
  tab = open_tab("/")
  add_enquiry(tab, "City", ["Serbian"], "Београд")
  expect in_offer(tab, "Marlin Grotesk", ".verdict, .reason") == [
    "Not in every style.",
    "Supports each language, and sets every letter of the text.",
    "Serbian: Miloš Jović turned it down on 2026-07-09. п and т have their Russian shapes.",
  ]
  tab.click("Copy a reply for Marlin Grotesk")
  expect tab.copied() == """
    Not in every style. Marlin Grotesk meets this enquiry in Regular, but not in Italic.
    You asked about Serbian.

    Regular
    - Supports each language, and sets every letter of the text.

    Italic
    - Serbian: A native reader turned it down on 2026-07-09.
    """
}

test "every letter that a long text lacks is named, and all its marks can be seen" {
  tab = open_tab("/")
  add_enquiry(tab, "Long", [], "абвгдежзийклмнопрст {"ał".repeat(250)}")
  expect in_offer(tab, "Fable Display", ".reason")
    == ["The text: Missing а б в г д е ж з и й к л м н о п р с т ł."]
  expect in_offer(tab, "Fable Display", "mark").size == 200
  tab.click("Show more of the text")
  expect in_offer(tab, "Fable Display", "mark").size == 251
}

test "a text of 20,000 different letters is answered at once, and its details are on request" {
  set_time_limit(1m)
  tab = open_tab("/enquiries/rail-signs")
  tab.click("Edit")
  tab.paste(
    "Their text",
    List.filled_by(20_000, at => "{Char.of(u32(0x4E00 + at)) else panic("a letter")}").join(""),
  )
  tab.click("Save")
  tab.reload()
  expect in_offer(tab, "Marlin Grotesk", ".verdict, .summary, .reason") == [
    "No.",
    "Marlin Grotesk doesn't meet this enquiry in any style. It lacks 20,000 different letters.",
  ]
  tab.click("Details of Marlin Grotesk")
  expect in_offer(tab, "Marlin Grotesk", ".reason").map(it => it.char_count() > 40_000)
    == [true, true]
}

test "an enquiry says so when there's no family to answer it" {
  tab = open_tab("/")
  for target in ["Backups", "With no families", "Replace", "Enquiries", "Rail signs"] {
    tab.click(target)
  }

  expect tab.is_visible("The register has no families to answer this with.")
}

test "recording Halden's work for Rail signs gets it a yes, and first place" {
  tab = open_tab("/enquiries/rail-signs")
  expect in_offer(tab, "Halden Text", ".remedy li")
    == ["Italic: Draw ș Ș ț Ț", "No reader is needed."]
  expect in_offer(tab, "Marlin Grotesk", ".remedy").is_empty()
  tab.click("Copy the work list for Halden Text")
  expect tab.copied() == "Italic: Draw ș Ș ț Ț\nNo reader is needed."
  tab.click("Record as done in Halden Text")
  tab.click("Go ahead")
  expect answers(tab) == ["Halden Text Yes.", "Marlin Grotesk Yes.", "Fable Display No."]
}

test "adding Yoruba adds its letters to the work, and recording that approves nothing" {
  tab = open_tab("/")
  add_enquiry(tab, "River", [], "Ọ\u{300}ṣun")
  expect in_offer(tab, "Halden Text", ".remedy li")
    == ["Italic: Position Ọ\u{300}", "No reader is needed."]
  tab.click("Edit")
  choose_language(tab, "Yoruba")
  tab.click("Save")
  expect answers(tab)
    == ["Halden Text Not in every style.", "Marlin Grotesk No.", "Fable Display No."]
  readers = "Italic and Bold: Get a native reader's approval for Yoruba"
  expect in_offer(tab, "Halden Text", ".remedy li") == ["Italic: Position ẹ́ Ẹ́ ẹ̀ Ẹ̀ ọ́ Ọ́ ọ̀ Ọ̀", readers]
  tab.click("Record as done in Halden Text")
  tab.click("Go ahead")
  expect answers(tab)[0] == "Halden Text Not confirmed yet."
    and not tab.is_visible("Promise Halden Text")
  expect in_offer(tab, "Halden Text", ".remedy li")
    == ["There's nothing to draw or position.", readers]
}

test "a style that was turned down needs only an approval" {
  tab = open_tab("/")
  add_enquiry(tab, "City", ["Serbian"], "Београд")
  expect in_offer(tab, "Marlin Grotesk", ".remedy li") == [
    "There's nothing to draw or position.",
    "Italic: Get a native reader's approval for Serbian",
  ]
  expect not tab.is_visible("Record as done in Marlin Grotesk")
    and tab.is_visible("Record as done in Halden Text")
}
