import test_tabs { BrowserTab, css, open_tab }
import ./helpers { enter_report }

with test_tabs

test "only a style with all the letters can be checked" {
  tab = open_tab("/families/halden?tab=readers")
  expect tab.texts(css("tbody td:first-child"))
    == ["Bulgarian", "Ewe", "Macedonian", "Navajo", "Polish", "Serbian", "Vietnamese", "Yoruba"]
  expect tab.texts(css("tbody tr:last-child td"))[2..]
    == ["Approved Bọ́lá Adéyẹmí", "Needs positioning", "Not checked", "Missing characters"]
}

test "a language is gained when a named reader has approved every style" {
  tab = open_tab("/families/marlin?tab=readers")
  tab.click("Macedonian in Regular: Not checked")
  tab.type("Reader's name", "Ana")
  expect tab.is_disabled("Record")
  tab.click("It reads well")
  expect tab.count(css(".gained")) == 0
  tab.click(css("dialog label", text: "Italic"))
  expect tab.texts(css(".gained")) == ["Support gained: Macedonian."]
  tab.type("Date", "2999-01-01")
  expect tab.is_visible("That date hasn't come yet.") and tab.is_disabled("Record")
  tab.type("Date", "2020-02-03")
  tab.type("Reader's name", " ")
  expect tab.is_disabled("Record")
  tab.type("Reader's name", "Ana")
  tab.click("Record")
  expect tab.texts(css(".facts")) == ["Supports 43 of 64 languages in 2 included styles"]
  tab.click("Macedonian in Italic: Approved")
  expect tab.texts(css(".on-record"))
    == ["Italic: Has every letter, and Ana approved it on 2020-02-03."]
}

test "turning a style down, or removing its approval, previews the broken claim" {
  tab = open_tab("/families/marlin?tab=readers")
  enter_report(tab, "Polish in Italic: Approved", "It needs work")
  expect tab.texts(css(".broken b")) == ["Polish"]
  tab.click("Remove that check")
  expect tab.texts(css(".broken small"))
    == ["Italic: Has every letter, but no native reader has checked it."]
  tab.click("Go ahead anyway")
  expect tab.is_visible("Polish in Italic: Not checked")
}

test "a letter that's deleted and put back needs a new check" {
  tab = open_tab("/families/marlin?tab=characters")
  tab.click("ł U+0142")
  tab.click("Delete")
  tab.click("Go ahead anyway")
  tab.click("Add characters")
  tab.type("New characters", "ł")
  tab.click("Add")
  tab.click("Readers")
  expect tab.is_visible("Polish in Regular: Out of date")
  expect tab.texts(css(".facts")) == ["Supports 41 of 64 languages in 2 included styles"]
}

test "an approval can't replace a later rejection, though one of the same day can" {
  tab = open_tab("/families/marlin?tab=readers")
  answer = open_tab("/?family=marlin&language=serbian")
  enter_report(tab, "Serbian in Italic: Turned down", "It reads well", date: "2019-05-01")
  expect tab.texts(css("dialog .alert"))
    == ["Italic already has a check dated 2026-07-09, which an older report can't replace."]
  expect tab.is_disabled("Record")
  tab.press_in("Reader's name", "enter")
  expect answer.texts(css(".verdict")) == ["Not in every style."]
  tab.type("Date", "2026-07-09")
  tab.click("Record")
  expect answer.texts(css(".verdict")) == ["Yes."]
}

test "a report that's too old for one ticked style is recorded for none of them" {
  tab = open_tab("/families/marlin?tab=readers")
  enter_report(tab, "Macedonian in Regular: Not checked", "It reads well", date: "2026-08-01")
  tab.click("Record")
  enter_report(tab, "Macedonian in Italic: Not checked", "It needs work", date: "2026-07-31")
  tab.click(css("dialog label", text: "Regular"))
  expect tab.texts(css("dialog .alert"))
    == ["Regular already has a check dated 2026-08-01, which an older report can't replace."]
  expect tab.is_disabled("Record")
  tab.press_in("Reader's name", "enter")
  tab.click("Cancel")
  expect tab.is_visible("Macedonian in Regular: Approved")
    and tab.is_visible("Macedonian in Italic: Not checked")
}

test "a report is refused if another tab has recorded a later one, even unheard" {
  tab = open_tab("/families/marlin?tab=readers")
  other = open_tab("/families/marlin?tab=readers", browser: "other")
  enter_report(tab, "Macedonian in Regular: Not checked", "It reads well", date: "2026-07-31")
  tab.click(css("dialog label", text: "Italic"))
  enter_report(other, "Macedonian in Italic: Not checked", "It needs work", date: "2026-08-01")
  other.click("Record")
  theirs = other.stored(:local, "register")
  tab.store(:local, "register", theirs, is_heard: false)
  tab.click("Record")
  expect tab.stored(:local, "register") == theirs
  expect tab.has_text(css("body"), "Italic already has a check dated 2026-08-01")
}

fn stop_requiring_a_serbian_reader() -> BrowserTab {
  tab = open_tab("/languages")
  tab.click("Edit Serbian")
  tab.click("A native reader has to approve each style")
  expect tab.count(css(".preview")) == 1 and tab.count(css(".gained")) == 0
  tab.click("Save")
  tab
}

test "a rejection still counts once no reader is required, until it's removed" {
  tab = stop_requiring_a_serbian_reader()
  answer = open_tab("/?family=marlin&language=serbian")
  expect answer.texts(css(".verdict")) == ["Not in every style."]
  expect answer.texts(css(".reason")) == [
    "Has every letter.",
    "Miloš Jović turned it down on 2026-07-09. п and т have their Russian shapes.",
  ]
  expect answer.texts(css(".claims"))[1] == "Wrongly advertised: Serbian"

  tab.visit("/families/marlin/edition")
  tab.click("Create the edition")
  expect tab.is_checked("Advertise Polish") and not tab.is_checked("Advertise Serbian")

  tab.visit("/families/halden?tab=readers")
  expect not tab.texts(css("tbody td:first-child")).has("Serbian")
  tab.visit("/families/marlin?tab=readers")
  expect tab.texts(css("tbody td:first-child")).has("Serbian")
  tab.click("Serbian in Italic: Turned down")
  tab.click("Remove that check")
  expect answer.texts(css(".verdict")) == ["Yes."]
  expect not tab.texts(css("tbody td:first-child")).has("Serbian")
}

test "a rejection can be seen and removed in a style that's left out, and lacks a letter" {
  tab = stop_requiring_a_serbian_reader()
  tab.visit("/families/marlin?tab=styles")
  tab.click("Include Italic")
  tab.click("Edit Italic")
  tab.type("Character list", "a-z")
  tab.click("Save")
  tab.click("Readers")
  expect tab.texts(css("tbody tr:nth-child(6) td")).last()
    == "Turned down Miloš Jović Missing characters"
  tab.click("Serbian in Italic: Turned down")
  expect tab.texts(css(".on-record"))
    == ["Italic: Miloš Jović turned it down on 2026-07-09. п and т have their Russian shapes."]
  tab.click("Remove that check")
  expect not tab.texts(css("tbody td:first-child")).has("Serbian")
}

fn add_to_halden(list: Str) -> BrowserTab {
  tab = open_tab("/families/halden?tab=characters")
  tab.click("Add characters")
  tab.type("New characters", list)
  tab.click("Add")
  tab.click("Readers")
  tab
}

test "drawing a letter that was approved as positioned needs a new check, of just that language" {
  tab = add_to_halden("ǹ")
  expect tab.is_visible("Yoruba in Regular: Out of date")
  for name in ["Regular", "Italic", "Bold"] { expect tab.is_visible("Polish in {name}: Approved") }
  tab.click("Undo")
  expect tab.is_visible("Yoruba in Regular: Approved")
}

test "a character that the style has, or that the language doesn't use, changes no check" {
  before = open_tab("/families/halden?tab=readers", browser: "other").texts(css("tbody .review"))
  expect add_to_halden(each("ŋ", "ɛ")).texts(css("tbody .review")) == before
}

test "an approval doesn't cover a letter that another tab drew while it was being entered" {
  tab = open_tab("/families/halden?tab=readers")
  enter_report(tab, "Yoruba in Bold: Not checked", "It reads well", date: "2026-10-01")
  _ = add_to_halden("ǹ")
  tab.click("Record")
  expect tab.is_visible("Yoruba in Bold: Out of date")
}

test "the form says what whoever enters an approval vouches for" {
  tab = open_tab("/families/halden?tab=readers")
  tab.click("Yoruba in Bold: Not checked")
  expect tab.texts(css("dialog .vouching"))
    == ["By entering an approval, you vouch that the reader saw the style as it now is."]
}
