import random
import test_tabs { BrowserTab, css, open_tab, role }
import ../rules/helpers as rule_helpers { enquiry_for, language_with }
import ../rules/register { Register }
import ./helpers { add_enquiry, answers, choose_language, open_with, save_as_another_tab, saved }

with test_tabs

const pick_or_clear: Text = "Pick a language, or clear the box under “Their languages”."

fn listed(tab: BrowserTab) -> Text {
  tab.texts(css("hgroup > p")).join("").replace(", with no text", "")
}

fn type_language(tab: BrowserTab, text: Str) { tab.type(role(:field, "Their languages"), text) }

test "spaces around a language's name are ignored, and so is its case" {
  tab = open_tab("/")
  add_enquiry(tab, "Signs", ["Danish", each(" polish ", "Polish ")], "")
  expect listed(tab) == "Danish and Polish"
  expect answers(tab) == ["Halden Text Yes.", "Marlin Grotesk Yes.", "Fable Display No."]
}

test "Enter picks the language with just that name, and otherwise the first that has the words" {
  tab = open_tab("/")
  add_enquiry(tab, "Kazan", ["Tatar"], "")
  expect listed(tab) == "Tatar" and tab.texts(css(".offer .verdict")) == ["No.", "No.", "No."]
  add_enquiry(tab, "Crimea", ["Crim"], "")
  expect listed(tab) == "Crimean Tatar"
}

test "an enquiry isn't saved while there are words in the box, and trying says why" {
  set_time_limit(2m)
  is_new = each(true, false)
  tab = open_tab(if is_new { "/enquiries" } else { "/enquiries/rail-signs" })
  tab.click(if is_new { "Add an enquiry" } else { "Edit" })
  tab.type("Name", "Signs")
  choose_language(tab, "Danish")
  (words, uses_enter) = each(("Slovenian", true), ("Polish", false))
  save = if is_new { "Add" } else { "Save" }
  type_language(tab, words)
  expect tab.count(css("dialog .alert")) == 0
  if uses_enter { tab.press("enter") } else { tab.click(save) }
  expect tab.texts(css("dialog .alert")) == [pick_or_clear]
  expect tab.stored(:local, "register") is none

  type_language(tab, each("", "  "))
  expect tab.count(css("dialog .alert")) == 0
  if uses_enter { tab.press("enter") } else { tab.click(save) }
  expect tab.count(css("dialog")) == 0
  expect listed(tab) == if is_new { "Danish" } else { "Czech, Danish, Polish and Romanian" }
}

test "trying says why even when the words in the box are all that the form has" {
  tab = open_tab("/enquiries")
  tab.click("Add an enquiry")
  type_language(tab, "Slovenian")
  expect tab.is_visible("No language has that name.")
  tab.press("enter")
  expect tab.texts(css("dialog .alert")) == [pick_or_clear]
}

test "a name that's already listed picks nothing, and a cleared box can still be browsed" {
  tab = open_tab("/enquiries")
  tab.click("Add an enquiry")
  choose_language(tab, "Tatar")
  type_language(tab, "tatar")
  expect tab.is_visible("Tatar is already listed.")
  tab.press("enter")
  expect tab.texts(css(".chip")) == ["Tatar ×"]
  type_language(tab, "")
  expect tab.count(css("[role=listbox] [role=option]")) == 0
  if each(true, false) { tab.press("down") } else { tab.click(role(:field, "Their languages")) }
  expect tab.count(css("[role=listbox] [role=option]")) == 63
}

test "a language that's typed afresh is saved, though another tab has taken it out" {
  (tab, other) = (open_tab("/enquiries/rail-signs"), open_tab("/enquiries/rail-signs"))
  for target in ["Edit", "Remove: Czech"] { tab.click(target) }
  for target in ["Edit", "Remove: Czech", "Remove: Polish", "Save"] { other.click(target) }
  choose_language(tab, "Czech")
  tab.click("Save")
  expect listed(tab) == "Czech and Romanian"
}

// Some of these are inside one that's listed earlier, and some differ only by an accent.
const names = ["Cook Islands Māori", "Crimean Tatar", "Ewe", "Éwé", "Māori", "Tatar", "Ɫuri"]

type Step =
  | enter
  | enter_again
  | enter_unknown
  | leave_in_box
  | clear
  | remove
  | retype
  | dropped_elsewhere

fn respelled(name: Str, way: Int) -> Text {
  [name, " {unicode.lower(name)}", "{unicode.upper(name)} ", "\u{A0}{unicode.nfd(name)}  "][way]
}

test "however languages are typed, a save lists just those, or else the form stays open" {
  set_time_limit(5m)
  var rng = random.new(each(0..24))
  start = Register {
    languages: names.map(name => language_with("a", name: name)),
    enquiries: [enquiry_for(["Tatar"], text: "a")],
  }

  tab = open_with(start, "/enquiries/Signs")
  tab.click("Edit")
  var chips = Set<Text>.of(["Tatar"]), typed = Set<Text>(), has_words = false
  for _ in 0..8 {
    name = names[rng.below(names.size)]
    words = respelled(name, rng.below(4))
    step = Step.all[rng.below(Step.all.size)]
    match step {
      :enter | :enter_again => {
        if step == :enter_again { choose_language(tab, name) }
        choose_language(tab, words)
        has_words = step == :enter_again or chips.has(name)
        if chips.add(name) { typed.add(name) }
      }
      :enter_unknown => {
        choose_language(tab, "{words}ian")
        has_words = true
      }
      :leave_in_box | :clear => {
        has_words = step == :leave_in_box
        type_language(tab, if has_words { words } else { " ".repeat(rng.below(3)) })
      }
      :remove | :retype => if chips.has("Tatar") {
        tab.click("Remove: Tatar")
        if step == :remove {
          chips.swap_remove("Tatar")
        } else {
          choose_language(tab, "Tatar")
          typed.add("Tatar")
          has_words = false
        }
      }
      :dropped_elsewhere => {
        theirs = Register { ..start, enquiries: [enquiry_for([], text: "a")] }
        save_as_another_tab(tab, theirs)
      }
    }
  }

  before = saved(tab)
  if has_words {
    tab.click("Save")
    expect tab.texts(css("dialog .alert")) == [pick_or_clear] and saved(tab) == before
    type_language(tab, "")
  }

  tab.click("Save")
  expect saved(tab).enquiries[0].languages
    == chips.filter(name => typed.has(name) or before.enquiries[0].languages.has(name))
}

test "a language that's picked with the mouse is an edit, and is saved with a typed one as one step" {
  tab = open_tab("/enquiries/rail-signs")
  tab.click("Edit")
  tab.click(role(:field, "Their languages"))
  tab.click(role(:option, "Danish"))
  tab.click(css("dialog h2"))
  tab.press("escape")
  expect tab.is_visible("Discard what you've entered?")
  tab.click("Keep editing")
  choose_language(tab, "maori")
  tab.click("Save")
  expect listed(tab) == "Czech, Danish, Māori, Polish and Romanian"
  tab.click("Undo")
  expect listed(tab) == "Czech, Polish and Romanian"
}
