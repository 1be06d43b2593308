// What a form or a question does when another tab saves while it's open.
import test_tabs { BrowserTab, css, open_tab }
import ./helpers { gained, saved_facts, small_register }
import ./views/helpers as page_helpers { enter_report, open_with }

with test_tabs

test "an open preview follows another tab's work, and neither change is lost" {
  tab = open_tab("/families/fable?tab=characters")
  other = open_tab("/families/fable")
  tab.click("ø U+00F8")
  tab.click("Delete")
  other.click("Advertise Faroese")
  expect tab.texts(css("dialog .broken b")) == ["Danish", "Norwegian"]
  tab.click("Go ahead anyway")
  expect other.count(css(".failing")) == 2 and not other.is_checked("Advertise Faroese")
}

test "a change can't be confirmed once another tab has deleted its style" {
  tab = open_tab("/families/halden?tab=styles")
  other = open_tab("/families/halden?tab=styles")
  tab.click("Include Bold Italic")
  other.click("Delete Bold Italic")
  other.click("Go ahead")
  expect tab.is_visible("That's no longer in the register.") and tab.is_disabled("Go ahead")
}

test "a claim can't be made for a language that another tab has just deleted" {
  tab = open_tab("/families/fable")
  other = open_tab("/languages")
  tab.click("Advertise Slovak")
  other.click("Delete Slovak")
  other.click(css("dialog button", text: "Delete"))
  expect tab.is_visible("That's no longer in the register.") and tab.is_disabled("Go ahead")
}

// A tab that's frozen, or busy, may save before it hears that another has.
test "a save doesn't break a claim that another tab made unheard, until that's been shown" {
  tab = open_tab("/families/fable")
  tab.click("Advertise German")
  other = open_tab("/families/fable", browser: "other")
  other.click("Advertise French")
  theirs = other.stored(:local, "register")
  has_form = each(true, false)
  if has_form {
    tab.click("Styles")
    tab.click("Edit Black")
    tab.type("Character list", tab.value("Character list").replace("ß", ""))
  } else {
    tab.click("Characters")
    tab.click("ß U+00DF")
  }

  expect tab.texts(css(".preview .safe")) == ["This breaks no advertised claim."]
  tab.store(:local, "register", theirs, is_heard: false)
  tab.click(if has_form { "Save" } else { "Delete" })
  expect tab.stored(:local, "register") == theirs
  expect tab.texts(css("dialog .broken b")) == ["German"]
  tab.click(if has_form { "Save anyway" } else { "Go ahead anyway" })
  tab.click("Coverage")
  expect tab.count(css(".failing")) == 1 and not tab.is_checked("Advertise French")
}

test "renaming a language keeps the reader that another tab has just required" {
  tab = open_tab("/languages")
  other = open_tab("/languages")
  tab.click("Edit German")
  other.click("Edit German")
  other.click("A native reader has to approve each style")
  other.click("Save anyway")
  tab.type("Name", "Deutsch")
  tab.click("Save")
  expect gained(tab) == ["german is called Deutsch", "german needs a reader"]
}

test "a check doesn't cover a letter that another tab added while it was being entered" {
  tab = open_tab("/families/marlin?tab=readers")
  other = open_tab("/languages")
  enter_report(tab, "Macedonian in Regular: Not checked", "It reads well")
  other.click("Edit Macedonian")
  other.type("Letters that it needs", "{other.value("Letters that it needs")} ђ")
  other.click("Save")
  tab.click("Record")
  expect tab.is_visible("Macedonian in Regular: Out of date")
}

// Each of these is about something that none of the others is.
type Edit =
  | rename_language
  | add_letter
  | drop_letter
  | require_reader
  | rename_style
  | add_character
  | drop_character

// Fills in an edit's form, and leaves it open.
fn begin(edit_to_make: Edit) -> BrowserTab {
  is_of_style = edit_to_make is :rename_style | :add_character | :drop_character
  tab = open_tab(if is_of_style { "/families/test?tab=styles" } else { "/languages" })
  tab.click(if is_of_style { "Edit Regular" } else { "Edit Testish" })
  list = css("dialog textarea")
  match edit_to_make {
    :rename_language | :rename_style => tab.type("Name", "Renamed")
    :add_letter | :add_character => tab.type(list, "{tab.value(list)} ə")
    :drop_letter | :drop_character => tab.type(list, tab.value(list).replace("b", ""))
    :require_reader => {
      tab.click("A native reader has to approve each style")
      tab.type("What they should look at", "The bowls.")
    }
  }

  tab
}

test "when two forms are open at once, saving the second keeps what the first saved" {
  set_time_limit(5m)
  (first, second) = (Edit.all[each(0..Edit.all.size)], Edit.all[each(0..Edit.all.size)])
  if first == second { return }
  start = saved_facts(open_with(small_register(), "/"))
  (tab, other) = (begin(first), begin(second))
  tab.click("Save")
  middle = saved_facts(tab)
  other.click("Save")
  end = saved_facts(tab)
  expect middle != start and end != middle
  expect end.has_all(middle.difference(start)) and not end.has_any(start.difference(middle))
}

test "starting over with no families keeps the languages as they are when it's confirmed" {
  tab = open_with(small_register(), "/")
  tab.click("Backups")
  tab.click("With no families")
  begin(each(Edit.rename_language, :add_letter, :drop_letter, :require_reader)).click("Save")
  languages = saved_facts(tab).filter(fact => fact.starts_with("Testish "))
  tab.click("Replace")
  expect saved_facts(tab) == languages
}
