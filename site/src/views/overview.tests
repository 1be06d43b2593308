import test_tabs { css, open_tab }
import ./helpers { add_enquiry, ask, begin_language, in_offer }

with test_tabs

test "the first question is about a claim that fails, and shows where" {
  tab = open_tab("/")
  expect tab.texts(css(".verdict")) == ["Not in every style."]
  expect tab.texts(css(".summary"))
    == ["Halden Text supports Romanian in Regular and Bold, but not in Italic."]
  expect tab.texts(css(".reason")) == ["Has every letter.", "Missing ș Ș ț Ț.", "Has every letter."]
  expect tab.texts(css(".letter.missing")) == ["ș", "Ș", "ț", "Ț"]
  expect tab.is_visible("Halden Text is advertised for Romanian, so that claim fails.")
  expect tab.is_visible("Not included, and so not counted: Bold Italic.")
}

test "the answer follows the question, and can be copied" {
  tab = open_tab("/")
  tab.type("Family", "Fable Display")
  expect tab.texts(css(".verdict")) == ["No."]
  tab.type("Language", "French")
  expect tab.count(css(".answer .alert")) == 0
  tab.click("Copy a reply")
  expect tab.copied() == "Yes. Fable Display supports French in Black.\nBlack: Has every letter."
  tab.reload()
  expect tab.texts(css(".verdict")) == ["Yes."]
}

test "loose accents and missing checks are each explained" {
  tab = open_tab("/?family=halden&language=yoruba")
  expect tab.texts(css(".reason")) == [
    "Has every letter, and Bọ́lá Adéyẹmí approved it on 2026-09-02.",
    "Accents aren't positioned for ẹ́ Ẹ́ ẹ̀ Ẹ̀ ọ́ Ọ́ ọ̀ Ọ̀.",
    "Has every letter, but no native reader has checked it.",
  ]
  expect tab.count(css(".letter.loose")) == 8 and tab.count(css(".letter.missing")) == 0
  tab.visit("/?family=marlin&language=macedonian")
  expect tab.texts(css(".verdict")) == ["Not confirmed yet."]
  tab.visit("/?family=marlin&language=serbian")
  expect tab.texts(css(".verdict")) == ["Not in every style."]
  expect tab.is_visible(
    "Miloš Jović turned it down on 2026-07-09. п and т have their Russian shapes."
  )
}

test "each family's card has its count, a dot for each language, and its claims" {
  tab = open_tab("/")
  expect tab.texts(css(".family-card .count"))
    == ["38 of 64 languages", "42 of 64 languages", "19 of 64 languages"]
  expect tab.count(css(".waffle .dot")) == 3 * 64
  expect tab.count(css(".waffle .dot[data-standing=supported]")) == 38 + 42 + 19
  expect tab.texts(css(".claims")) == [
    "Wrongly advertised: Romanian",
    "Wrongly advertised: Serbian",
    "Every advertised claim holds",
  ]
}

test "a reply has no reader's name or comments, though the screen does" {
  tab = open_tab("/?family=marlin&language=serbian")
  tab.click("Copy a reply")
  expect (tab.copied() else "").lines() == [
    "Not in every style. Marlin Grotesk supports Serbian in Regular, but not in Italic.",
    "Regular: Has every letter, and a native reader approved it on 2026-07-09.",
    "Italic: A native reader turned it down on 2026-07-09.",
  ]
  expect tab.texts(css(".reason")) == [
    "Has every letter, and Miloš Jović approved it on 2026-07-09.",
    "Miloš Jović turned it down on 2026-07-09. п and т have their Russian shapes.",
  ]
}

test "a reply doesn't name the reader whose approval is out of date" {
  tab = open_tab("/families/halden?tab=characters")
  tab.click("Add characters")
  tab.type("New characters", "ǹ")
  tab.click("Add")
  tab.visit("/?family=halden&language=yoruba")
  tab.click("Copy a reply")
  expect (tab.copied() else "").lines()[1]
    == "Regular: Its letters have changed since a native reader approved it on 2026-09-02."
}

test "an answer, an enquiry and Accents agree on what's missing, and what's only unpositioned" {
  tab = open_tab("/")
  begin_language(tab, "Mixed", "a ǹ ḿ ə")
  tab.click("Add")
  why: Text = "Missing ə. Accents aren't positioned for ḿ."
  expect ask(tab, "Halden Text", "Mixed") == ["No.", why, why, why]
  expect tab.texts(css(".letter.missing")) == ["ə", "ə", "ə"]
    and tab.texts(css(".letter.loose")) == ["ḿ", "ḿ", "ḿ"]

  add_enquiry(tab, "Sample", [], "aǹḿə")
  expect in_offer(tab, "Halden Text", ".reason") == List.filled(3, "The text: {why}")
  expect in_offer(tab, "Halden Text", "mark.missing") == ["ə", "ə", "ə"]
    and in_offer(tab, "Halden Text", "mark.loose") == ["ḿ", "ḿ", "ḿ"]

  tab.visit("/families/halden?tab=accents")
  tab.type(css("input[type=search]"), "Mixed")
  expect tab.texts(css("tbody .large-letter")) == ["ǹ", "ḿ"]
  expect tab.is_checked("ǹ is positioned in Regular")
    and not tab.is_checked("ḿ is positioned in Regular")
  expect tab.texts(css("tbody td:last-child")) == ["Lacks parts", "Lacks parts"]
}
