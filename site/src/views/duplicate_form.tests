import test_tabs { BrowserTab, css, open_tab }
import ../rules/backups
import ./helpers { add_enquiry, ask, enter_report, in_offer, open_backup, promise_brewery }

with test_tabs

fn cards(tab: BrowserTab) -> List<Text> { tab.texts(css(".styles :is(h3, .figures)")) }

const switch = "dialog [role=switch]"
const as_black: Text = "206 characters, 19 languages"

fn with_black_italic() -> BrowserTab {
  tab = open_tab("/families/fable?tab=styles")
  tab.click("Duplicate Black")
  expect tab.value("Name") == "Black copy" and tab.is_checked(css(switch))
  tab.type("Name", "Black Italic")
  expect tab.texts(css(".preview")) == ["This breaks no advertised claim."]
  tab.click("Save")
  tab
}

test "a duplicate follows its source, supports its languages, and is one step to undo" {
  tab = with_black_italic()
  expect cards(tab) == ["Black", as_black, "Black Italic", as_black]
  expect tab.texts(css(".facts")) == ["Supports 19 of 64 languages in 2 included styles"]
  tab.click("Undo")
  expect cards(tab) == ["Black", as_black] and tab.is_disabled("Undo")
  tab.click("Redo")
  expect cards(tab) == ["Black", as_black, "Black Italic", as_black]
  tab.click("Families")
  expect tab.texts(css(".claims"))[2] == "Every advertised claim holds"
}

test "each duplicate is offered a free name, and a taken or blank one is refused" {
  tab = open_tab("/families/fable?tab=styles")
  for _ in 0..3 {
    tab.click("Duplicate Black")
    tab.click("Save")
  }

  expect tab.texts(css(".styles h3")) == ["Black", "Black copy", "Black copy 2", "Black copy 3"]
  tab.click("Duplicate Black")
  for (name, why) in [
    ("Black", "There's already one called “Black”."),
    ("   ", "Give it a name."),
  ] {
    tab.type("Name", name)
    expect tab.texts(css("dialog .alert")) == [why] and tab.is_disabled("Save")
  }
}

test "an edit to a duplicate or its source leaves the other alone" {
  tab = with_black_italic()
  edited = each("Black Italic", "Black")
  tab.click("Edit {edited}")
  tab.type("Character list", tab.value("Character list").replace("ß", ""))
  expect tab.texts(css(".broken b")) == ["German"]
  tab.click("Save anyway")
  without = "205 characters, 18 languages"
  expect tab.texts(css(".figures"))
    == if edited == "Black" { [without, as_black] } else { [as_black, without] }
  ask(tab, "Fable Display", "German")
  expect tab.texts(css(".verdict")) == ["Not in every style."]
}

test "a left-out style's duplicate is left out, and including it needs a second yes" {
  tab = open_tab("/families/halden?tab=styles")
  tab.click("Duplicate Bold Italic")
  tab.type("Name", "Light Italic")
  expect not tab.is_checked(css(switch))
  tab.click("Save")
  expect cards(tab)[8..] == ["Light Italic", as_black]
    and not tab.is_checked("Include Light Italic")
  expect tab.texts(css(".facts")) == ["Supports 38 of 64 languages in 3 included styles"]

  tab.click("Undo")
  before = tab.stored(:local, "register")
  tab.click("Duplicate Bold Italic")
  tab.type("Name", "Light Italic")
  tab.click(css(switch))
  expect tab.is_visible("19 advertised claims would fail")
  expect tab.has_text(css(".names"), "Czech") and tab.has_text(css(".names"), "Welsh")
  expect tab.texts(css("dialog footer button")) == ["Cancel", "Save anyway"]
    and tab.stored(:local, "register") == before
  tab.click("Save anyway")
  expect tab.texts(css(".facts")) == ["Supports 19 of 64 languages in 4 included styles"]
}

test "a duplicate keeps a promise, which deleting ½ from both styles would break" {
  tab = open_tab("/")
  promise_brewery(tab)
  for target in ["Fable Display", "Styles", "Duplicate Black", "Save", "Enquiries", "Brewery"] {
    tab.click(target)
  }

  expect in_offer(tab, "Fable Display", ".verdict, .promised") == ["Yes.", "Promised"]
  for target in ["Fable Display", "Characters", "½ U+00BD", "Delete"] { tab.click(target) }
  expect tab.texts(css("dialog .failing-promises li"))
    == ["Brewery was promised Fable Display Black and Black copy: Missing ½."]
  expect tab.texts(css("dialog .safe")) == ["This breaks no advertised claim."]
    and tab.count(css(".preview .success, .safe svg")) == 0
}

test "the form says what a duplicate won't get, and the preview has the claims that rest on that" {
  tab = open_tab("/families/halden?tab=styles")
  tab.click("Duplicate Bold Italic")
  expect tab.texts(css(".gets")) == ["It starts with the same 206 characters."]
  tab.click("Cancel")
  tab.click("Duplicate Regular")
  expect tab.texts(css(".gets")) == [
    "It starts with the same 359 characters. Positioned accents and readers' approvals aren't copied, since each style needs its own. Until they're recorded, it won't support Dutch, Polish and Yoruba.",
  ]
  expect tab.texts(css(".broken b")) == ["Dutch", "Polish"]
  tab.click("Save anyway")
  expect cards(tab)[8..] == ["Regular copy", "359 characters, 37 languages"]
  tab.click("Readers")
  expect tab.is_visible("Polish in Regular copy: Not checked")
    and tab.is_visible("Polish in Regular: Approved")
}

test "a duplicate stays turned down until its own check is removed, which leaves its source's" {
  tab = open_tab("/families/marlin?tab=styles")
  tab.click("Duplicate Italic")
  expect tab.has_text(css(".gets"), "It stays turned down for Serbian, until")
  for target in [
    "Save anyway",
    "Readers",
    "Serbian in Italic copy: Turned down",
    "Remove that check",
  ] {
    tab.click(target)
  }

  expect tab.is_visible("Serbian in Italic copy: Not checked")
    and tab.is_visible("Serbian in Italic: Turned down")
}

test "a style's card and its duplicate's form fit a phone, however long its name" {
  set_time_limit(2m)
  tab = open_tab("/families/halden?tab=styles")
  tab.resize(each(320, 390), 700)
  name = "Donaudampfschifffahrtsgesellschaftskapitän"
  tab.click("Edit Regular")
  tab.type("Name", name)
  tab.click("Save")
  expect not tab.overflows_horizontally(css("html"))
  tab.click("Duplicate {name}")
  expect not tab.overflows_horizontally(css("dialog"))
  tab.click("Save anyway")
  expect tab.count(css(".styles h3")) == 5 and not tab.overflows_horizontally(css("html"))
}

// Opens the form, and has another tab take some steps, which this one may not hear of.
fn overtaken(is_heard: Bool, steps: fn(BrowserTab)) -> BrowserTab {
  tab = open_tab("/families/fable?tab=styles")
  tab.click("Duplicate Black")
  other = open_tab("/families/fable?tab=styles", browser: "other")
  steps(other)
  tab.store(:local, "register", other.stored(:local, "register"), is_heard: is_heard)
  tab
}

test "the source is taken as it stands at the save, though another tab has changed it" {
  tab = overtaken(each(true, false), other => {
    other.click("Edit Black")
    other.type("Character list", "{other.value("Character list")} ř")
    other.click("Save")
  })

  tab.click("Save")
  both: List<Text> = [
    "Black",
    "207 characters, 19 languages",
    "Black copy",
    "207 characters, 19 languages",
  ]
  expect cards(tab) == both
  tab.reload()
  expect cards(tab) == both
  tab.click("Backups")
  tab.click("Download a backup")
  backup = backups.read(tab.downloads()[0].body.utf8_lossy()) else panic("it can't be read")
  expect backup.families[2].styles.map(it => (it.characters.size, it.characters.has("ř")))
    == [(207, true), (207, true)]
}

test "nothing is added once another tab has deleted the source" {
  is_heard = each(true, false)
  tab = overtaken(is_heard, other => {
    other.click("Delete Black")
    other.click("Go ahead anyway")
  })

  theirs = tab.stored(:local, "register")
  if not is_heard { tab.click("Save") }
  expect tab.texts(css("dialog .alert")) == ["That's no longer in the register."]
    and tab.is_disabled("Save")
  expect cards(tab).is_empty() and tab.stored(:local, "register") == theirs
}

const turned_down = "A native reader turned it down on 2026-07-09."
const based_on = "Based on a style that a native reader turned down on 2026-07-09."

fn with_two_italics() -> BrowserTab {
  tab = open_tab("/families/marlin?tab=styles")
  for (source, name) in [("Italic", "Bold Italic"), ("Bold Italic", "Black Italic")] {
    tab.click("Duplicate {source}")
    tab.type("Name", name)
    tab.click(css("dialog footer button:last-child"))
  }

  tab
}

// The lines after Regular's, which was approved.
fn serbian_reply(tab: BrowserTab, family: Str = "Marlin Grotesk") -> List<Text> {
  ask(tab, family, "Serbian")
  tab.click("Copy a reply")
  (tab.copied() else "").lines()[2..].map(it => Text(it))
}

test "a reply says that a duplicate is based on a style that was turned down, and that lasts" {
  set_time_limit(2m)
  tab = with_two_italics()
  lines: List<Text> = [
    "Italic: {turned_down}",
    "Bold Italic: {based_on}",
    "Black Italic: {based_on}",
  ]
  expect serbian_reply(tab) == lines and tab.texts(css(".verdict")) == ["Not in every style."]
  tab.reload()
  expect serbian_reply(tab) == lines

  for target in ["Backups", "Download a backup", "With the sample", "Replace"] { tab.click(target) }
  open_backup(tab, tab.downloads()[0].body)
  expect serbian_reply(tab) == lines

  tab.visit("/families/marlin/edition")
  for target in ["ø U+00F8", "Create the edition"] { tab.click(target) }
  expect serbian_reply(tab, family: "Marlin Grotesk Lite") == lines

  add_enquiry(tab, "Belgrade", ["Serbian"], "")
  tab.click("Copy a reply for Marlin Grotesk")
  expect (tab.copied() else "").ends_with(
    "Italic\n- Serbian: {turned_down}\n\nBold Italic\n- Serbian: {based_on}\n\nBlack Italic\n- Serbian: {based_on}"
  )
}

test "the screens say so too, with the reader and their comments, until the check is replaced" {
  set_time_limit(2m)
  tab = with_two_italics()
  for_staff = "Based on a style that Miloš Jović turned down on 2026-07-09. п and т have their Russian shapes."
  _ = serbian_reply(tab)
  expect tab.texts(css(".reason"))[1..] == [
    "Miloš Jović turned it down on 2026-07-09. п and т have their Russian shapes.",
    for_staff,
    for_staff,
  ]
  tab.visit("/families/marlin?tab=readers")
  expect tab.texts(css("[data-review=rejected] + small")) == ["Miloš Jović", for_staff, for_staff]
  enter_report(tab, "Serbian in Bold Italic: Turned down", "It needs work", date: "2026-08-01")
  expect tab.texts(css(".on-record")) == ["Bold Italic: {for_staff}"]
  tab.click("Record")
  expect serbian_reply(tab) == [
    "Italic: {turned_down}",
    "Bold Italic: A native reader turned it down on 2026-08-01.",
    "Black Italic: {based_on}",
  ]
}
