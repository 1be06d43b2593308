// Undo and Redo, which must never erase what another tab saved.
import random
import test_tabs { BrowserTab, css, open_tab }
import ./helpers { gained, saved_facts, small_register }
import ./rules/backups
import ./rules/family { Family }
import ./sample/foundry
import ./views/helpers as page_helpers { ask, enter_report, open_with, save_as_another_tab, saved }

with test_tabs

test "a step can be undone and redone, until another tab changes the register" {
  tab = open_tab("/families/fable")
  other = open_tab("/families/fable")
  expect tab.is_disabled("Undo") and tab.is_disabled("Redo")
  rename(tab, "Parable")
  tab.click("Undo")
  expect tab.texts(css("h1")) == ["Fable Display"]
  tab.press("ctrl+shift+z")
  expect tab.texts(css("h1")) == ["Parable"] and not tab.is_disabled("Undo")
  rename(other, "Myth")
  expect tab.texts(css("h1")) == ["Myth"] and tab.is_disabled("Undo")
}

fn rename(tab: BrowserTab, name: Str) {
  tab.click("More for this family")
  tab.click("Rename…")
  tab.type("Name", name)
  tab.click("Rename")
}

test "the last 50 steps can be undone" {
  set_time_limit(2m)
  tab = open_tab("/families/marlin?tab=accents")
  for _ in 0..51 { tab.click("j́ is positioned in Italic") }
  for _ in 0..50 { tab.click("Undo") }
  expect tab.is_disabled("Undo") and gained(tab) == ["marlin/italic positions j́"]
}

test "another tab's save ends Undo and Redo, even after a save that failed" {
  tab = open_tab("/families/fable")
  other = open_tab("/families/marlin?tab=readers")
  tab.click("Styles")
  tab.set_storage_full(true)
  for target in ["Duplicate Black", "Save", "Duplicate Black", "Save", "Undo"] { tab.click(target) }
  expect not tab.is_disabled("Undo") and not tab.is_disabled("Redo")
  tab.set_storage_full(false)
  enter_report(other, "Polish in Regular: Approved", "It needs work", date: "2026-08-01")
  other.click("Record anyway")
  expect tab.is_disabled("Undo") and tab.is_disabled("Redo")
  tab.press("ctrl+z")
  for reloaded in [tab, other] {
    reloaded.reload()
    ask(reloaded, "Marlin Grotesk", "Polish")
    expect reloaded.texts(css(".verdict")) == ["Not in every style."]
  }
}

test "the question before replacing the register says that another tab's save ends Undo" {
  tab = open_tab("/")
  tab.click("Backups")
  tab.click(each("With no families", "With the sample"))
  expect tab.is_visible(
    "Undo can bring back what's here now, until you close or reload this tab, or another tab saves."
  )
}

test "Undo and Redo outlast a failed save, and whatever else another tab stores" {
  tab = open_with(small_register(), "/families/test")
  start = saved_facts(tab)
  tab.click("Advertise Testish")
  tab.set_storage_full(true)
  tab.click("Advertise Testish")
  tab.set_storage_full(false)
  tab.store(:local, "register.unread", "damaged")
  for target in ["Undo", "Undo"] { tab.click(target) }
  expect saved_facts(tab) == start
  tab.click("Redo")
  expect saved_facts(tab).difference(start).keys() == ["test advertises Testish"]
}

test "an overtaken tab backs up its own register, and undoes starting over to the other tab's" {
  tab = open_tab("/families/fable?tab=styles")
  other = open_tab("/families/marlin?tab=readers")
  tab.set_storage_full(true)
  for target in ["Duplicate Black", "Save"] { tab.click(target) }
  tab.set_storage_full(false)
  enter_report(other, "Polish in Regular: Approved", "It needs work")
  other.click("Record anyway")
  expect tab.texts(css(".styles h3")) == ["Black", "Black copy"]

  for target in ["Backups", "Download a backup"] { tab.click(target) }
  backup = backups.read(tab.downloads()[0].text()) else panic("it can't be read")
  expect backup.families[2].styles.map(it => it.name) == ["Black", "Black copy"]
  expect backup.families[1] == foundry.register().families[1]

  for target in ["With no families", "Replace", "Undo"] { tab.click(target) }
  expect tab.texts(css(".family-card .styles"))[2] == "Black"
  expect ask(tab, "Marlin Grotesk", "Polish")[0] == "Not in every style."
}

type Step =
  | edit_here
  | edit_without_room
  | save_untouched_form
  | save_elsewhere
  | save_unheard
  | undo
  | redo
  | start_over_and_undo
  | discard_unreadable
  | reload

// Each of the other tab's saves adds a family, and nothing that's done here asks for one to go.
test "whatever fails or goes unheard, nothing that another tab saved is lost" {
  set_time_limit(2m)
  var rng = random.new(each(0..80)), theirs = List<Text>()
  tab = open_with(small_register(), "/families/test")
  tab.store(:local, "register.unread", "damaged")
  for at in 0..14 {
    step = Step.all[rng.below(Step.all.size)]
    match step {
      :edit_here | :edit_without_room => {
        tab.set_storage_full(step == :edit_without_room)
        tab.click("Advertise Testish")
        tab.set_storage_full(false)
      }
      :save_untouched_form => for target in ["Styles", "Edit Regular", "Save", "Coverage"] {
        tab.click(target)
      }
      :save_elsewhere | :save_unheard => {
        var latest = saved(tab)
        theirs.push("Theirs {at}")
        latest.families.push(Family { id: "{at}", name: "Theirs {at}" })
        save_as_another_tab(tab, latest, is_heard: step == :save_elsewhere)
        if step == :save_elsewhere { expect tab.is_disabled("Undo") and tab.is_disabled("Redo") }
      }
      :undo => if not tab.is_disabled("Undo") { tab.click("Undo") }
      :redo => if not tab.is_disabled("Redo") { tab.click("Redo") }
      :start_over_and_undo => {
        for target in ["Backups", "With no families", "Replace", "Undo"] { tab.click(target) }

        // An edit leaves nothing to redo, which would start over again.
        for target in ["Test Sans", "Advertise Testish"] { tab.click(target) }
      }
      :discard_unreadable => if tab.count(css(".unreadable")) > 0 {
        for target in ["Discard it…", "Discard"] { tab.click(target) }
      }
      :reload => tab.reload()
    }

    expect saved(tab).families[1..].map(it => it.name) == theirs
  }
}
