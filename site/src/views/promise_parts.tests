import test_tabs { BrowserTab, css, open_tab }
import ../rules/changes { applied, in_style }
import ../rules/register { Register }
import ./helpers {
  add_enquiry, answers, in_offer, open_backup, promise_brewery, save_as_another_tab, saved,
}

with test_tabs

// What's flagged on the enquiry, on the family, on the family's card and in the list of enquiries.
fn flags(tab: BrowserTab) -> List<Text> {
  var found = List<Text>()
  for path in ["Enquiries|Brewery", "Families|Fable Display", "Families", "Enquiries"] {
    for target in path.split('|') { tab.click(target) }
    found.extend(tab.texts(css(".broken-promise p, .promises.danger")))
  }

  found
}

const all_flags: List<Text> = [
  "Broken promise: Fable Display no longer meets Brewery.",
  "Broken promise: Fable Display no longer meets Brewery.",
  "Broken promise: Brewery",
  "Fable Display (broken)",
]

test "only a family whose answer is yes can be promised, and a promise can be withdrawn" {
  tab = open_tab("/")
  add_enquiry(tab, "City", ["Macedonian"], "")
  expect answers(tab)[0] == "Marlin Grotesk Not confirmed yet."
    and not tab.is_visible("Promise Marlin Grotesk")
  tab.visit("/enquiries/rail-signs")
  expect not tab.is_visible("Promise Halden Text") and not tab.is_visible("Promise Fable Display")
  tab.click("Promise Marlin Grotesk")
  tab.reload()
  expect in_offer(tab, "Marlin Grotesk", ".promised") == ["Promised"]
    and tab.count(css(".promised")) == 1
  tab.click("Enquiries")
  expect tab.texts(css(".promises")) == ["Marlin Grotesk"]
  tab.click("Rail signs")
  tab.click("Withdraw the promise of Marlin Grotesk")
  expect tab.count(css(".promised")) == 0
}

test "a broken promise is flagged until it holds again or is withdrawn" {
  tab = open_tab("/")
  promise_brewery(tab)
  expect answers(tab) == ["Fable Display Yes.", "Halden Text Yes.", "Marlin Grotesk Yes."]
  expect flags(tab).is_empty()
  broken = applied(saved(tab), [in_style("fable", "black", :remove(Set.of(["½"])))])
  save_as_another_tab(tab, broken)
  expect flags(tab) == all_flags
  tab.click("Brewery")
  expect in_offer(tab, "Fable Display", ".promised") == ["Promise broken"]
  steps = each(
    "Record as done in Fable Display|Go ahead",
    "Withdraw the broken promise of Fable Display to Brewery",
  )
  for target in steps.split('|') { tab.click(target) }
  expect flags(tab).is_empty()
}

test "a promise isn't made if another tab has just spoiled the answer, unheard" {
  tab = open_tab("/")
  add_enquiry(tab, "Brewery", ["Danish"], "Øl ½")
  spoiled = applied(saved(tab), [in_style("fable", "black", :remove(Set.of(["½"])))])
  save_as_another_tab(tab, spoiled, is_heard: false)
  tab.click("Promise Fable Display")
  expect tab.is_visible("A family can be promised only while its answer is “Yes.”")
    and saved(tab) == spoiled
}

test "an edition gets its own answer, and has no promise" {
  tab = open_tab("/")
  promise_brewery(tab)
  tab.visit("/families/fable/edition")
  is_cut = each(true, false)
  if is_cut { tab.click("½ U+00BD") }
  for target in ["Create the edition", "Enquiries", "Brewery"] { tab.click(target) }
  expect in_offer(tab, "Fable Display Lite", ".verdict, .promised")
    == [if is_cut { "No." } else { "Yes." }]
  expect in_offer(tab, "Fable Display", ".verdict, .promised") == ["Yes.", "Promised"]
}

test "a backup opens with its enquiry and its promise" {
  tab = open_tab("/")
  promise_brewery(tab)
  tab.click("Backups")
  tab.click("Download a backup")
  other = open_tab("/", browser: "other")
  open_backup(other, tab.downloads()[0].body)
  for target in ["Enquiries", "Brewery"] { other.click(target) }
  expect in_offer(other, "Fable Display", ".promised") == ["Promised"]
    and saved(other) == saved(tab)
}

fn previewed(tab: BrowserTab) -> List<Text> { tab.texts(css("dialog .failing-promises li")) }

test "deleting ½ breaks no claim, and waits for a second yes because of the promise" {
  tab = open_tab("/")
  promise_brewery(tab)
  before = saved(tab)
  for target in ["Families", "Fable Display", "Characters", "½ U+00BD"] { tab.click(target) }
  expect tab.texts(css("aside .failing-promises li"))
    == ["Brewery was promised Fable Display Black: Missing ½."]
  tab.click("Delete")
  expect tab.texts(css("dialog .safe")) == ["This breaks no advertised claim."]
  expect previewed(tab) == ["Brewery was promised Fable Display Black: Missing ½."]
    and saved(tab) == before
  withdraws = each(false, true)
  if withdraws { tab.click("Withdraw the promise too") }
  tab.click("Go ahead anyway")
  expect flags(tab) == if withdraws { [] } else { all_flags }
  tab.click("Undo")
  expect flags(tab).is_empty() and saved(tab) == before
}

// How many of the previews' sentences about claims are green, and how many have a tick.
fn reassurances(tab: BrowserTab) -> (Int, Int) {
  (tab.count(css(".preview .success")), tab.count(css(".preview .safe svg")))
}

test "a preview has no green and no tick while a promise would fail" {
  tab = open_tab("/")
  promise_brewery(tab)
  for target in ["Families", "Fable Display", "Characters", "¼ U+00BC"] { tab.click(target) }
  expect reassurances(tab) == (1, 1)
  tab.click("½ U+00BD")
  expect tab.texts(css("aside .safe")) == ["This breaks no advertised claim."]
    and reassurances(tab) == (0, 0)
  tab.click("Delete")
  expect tab.texts(css("dialog .safe")) == ["This breaks no advertised claim."]
    and reassurances(tab) == (0, 0)
}

test "an edit to the enquiry, a language or the family previews the promise" {
  tab = open_tab("/")
  promise_brewery(tab)
  (clicks, field, why) = each(
    ("Edit", "Their text", "Black: Missing ř."),
    ("Languages|Edit Danish", "Letters that it needs", "Black: Missing ř."),
    (
      "Languages|Edit Danish|A native reader has to approve each style",
      "",
      "Black: Danish: Has every letter, but no native reader has checked it.",
    ),
    ("Families|Fable Display|Styles|Include Black", "", "No style is included."),
    ("Families|Fable Display|Styles|Delete Black", "", "No style is included."),
  )
  for target in clicks.split('|') { tab.click(target) }
  if not field.is_empty() { tab.type(field, "{tab.value(field)} ř") }
  expect previewed(tab) == ["Brewery was promised Fable Display {why}"]
  expect tab.texts(css("dialog footer button"))[1].ends_with(" anyway")
  tab.click(css("dialog footer .danger"))
  expect flags(tab) == all_flags
}

test "unticking m̀, or deleting its accent, previews the promise that rests on it" {
  tab = open_tab("/")
  add_enquiry(tab, "Tones", [], "m\u{300}")
  for target in ["Halden Text", "Accents"] { tab.click(target) }
  tab.type(css("input[type=search]"), "Tones")
  for style in ["Regular", "Bold", "Italic"] { tab.click("m\u{300} is positioned in {style}") }
  for target in ["Enquiries", "Tones", "Promise Halden Text", "Halden Text", "Accents"] {
    tab.click(target)
  }

  tab.type(css("input[type=search]"), "Tones")
  tab.click("m\u{300} is positioned in Bold")
  expect previewed(tab)
    == ["Tones was promised Halden Text Bold: Accents aren't positioned for m\u{300}."]
  tab.click("Cancel")
  tab.click("Characters")
  tab.click(css(".cell[aria-label$='U+0300']"))
  tab.click("Delete")
  expect previewed(tab)
    == ["Tones was promised Halden Text Regular, Italic and Bold: Missing m\u{300}."]
}

// What another tab would save, having promised Fable to Brewery.
fn with_fable_promised(tab: BrowserTab) -> Register {
  applied(saved(tab), [:promise(Promise { family: "fable", enquiry: saved(tab).enquiries[0].id })])
}

test "a promise that another tab makes while a form is open is shown before anything is saved" {
  tab = open_tab("/")
  add_enquiry(tab, "Brewery", ["Danish"], "Øl ½")
  for target in ["Fable Display", "Styles", "Edit Black"] { tab.click(target) }
  tab.type("Character list", tab.value("Character list").replace("½", ""))
  expect previewed(tab).is_empty()
  promised = with_fable_promised(tab)
  is_heard = each(true, false)
  save_as_another_tab(tab, promised, is_heard: is_heard)
  if not is_heard { tab.click("Save") }
  expect previewed(tab) == ["Brewery was promised Fable Display Black: Missing ½."]
    and saved(tab) == promised
  tab.click("Save anyway")
  expect flags(tab) == all_flags
}

test "an edit that keeps a promise, or finds it broken already, asks nothing more" {
  tab = open_tab("/")
  promise_brewery(tab)
  for (text, button) in [("Øl ¼", "Save"), ("ř", "Save anyway"), ("ř ł", "Save")] {
    tab.click("Edit")
    tab.type("Their text", text)
    tab.click(button)
  }

  expect flags(tab) == all_flags
}

fn promises_in(tab: BrowserTab) -> List<Text> {
  with_names(saved(tab), saved(tab).promises).map(it => "{it.family} to {it.enquiry}")
}

test "deleting a family or an enquiry names its promises first, and takes just those" {
  tab = open_tab("/enquiries/rail-signs")
  tab.click("Promise Marlin Grotesk")
  promise_brewery(tab)
  tab.click("Promise Marlin Grotesk")
  before = saved(tab)
  (clicks, names, left) = each(
    (
      "Marlin Grotesk|More for this family|Delete family…",
      "2 promises: Marlin Grotesk to Rail signs and Marlin Grotesk to Brewery.",
      "Fable Display to Brewery",
    ),
    (
      "Delete Brewery",
      "2 promises: Fable Display to Brewery and Marlin Grotesk to Brewery.",
      "Marlin Grotesk to Rail signs",
    ),
  )
  for target in clicks.split('|') { tab.click(target) }
  expect tab.has_text(css("dialog"), "This ends {names}") and saved(tab) == before
  tab.click("Delete")
  expect promises_in(tab) == [left]
    and saved(tab).promises.size == 1
    and tab.count(css("dialog")) == 0
  tab.click("Undo")
  expect saved(tab) == before
}

test "a deletion doesn't take a promise that was made while its question was open, until that's shown" {
  tab = open_tab("/")
  add_enquiry(tab, "Brewery", ["Danish"], "Øl ½")
  clicks = each("Fable Display|More for this family|Delete family…", "Delete Brewery")
  for target in clicks.split('|') { tab.click(target) }
  promised = with_fable_promised(tab)
  save_as_another_tab(tab, promised, is_heard: each(true, false))
  tab.click("Delete")
  expect previewed(tab) == ["Brewery was promised Fable Display"] and saved(tab) == promised
  expect tab.is_visible("1 promise would go with it")
  expect tab.texts(css("dialog .safe")) == ["This breaks no advertised claim."]
    and reassurances(tab) == (0, 0)
  tab.click("Go ahead anyway")
  expect saved(tab).promises.is_empty()
}

test "starting over names the promises that it ends" {
  tab = open_tab("/")
  promise_brewery(tab)
  tab.click("Backups")
  tab.click(each("With no families", "With the sample"))
  expect tab.has_text(css("dialog.confirm"), "This ends 1 promise: Fable Display to Brewery.")
  tab.click("Replace")
  expect saved(tab).promises.is_empty()
}

test "a preview names the first 16 letters that a promise would lack, and its enquiry names all" {
  tab = open_tab("/")
  add_enquiry(tab, "Moscow", [], "абвгдежзийклмнопрстуфхцчшщъыьэюя")
  for target in ["Promise Marlin Grotesk", "Marlin Grotesk", "Characters", "Cut all of Cyrillic"] {
    tab.click(target)
  }

  first_half = "а б в г д е ж з и й к л м н о п"
  expect tab.texts(css(".failing-promises small"))
    == ["Regular and Italic: Missing {first_half} and 16 more."]
  for target in ["Delete", "Go ahead anyway", "Enquiries", "Moscow"] { tab.click(target) }
  expect in_offer(tab, "Marlin Grotesk", ".reason")
    == List.filled(2, "The text: Missing {first_half} р с т у ф х ц ч ш щ ъ ы ь э ю я.")
}

test "a preview gives the reasons for five promises, and just the names of six" {
  tab = open_tab("/")
  for at in 0..6 {
    add_enquiry(tab, "Menu {at}", [], if at < 5 { "½" } else { "¼" })
    tab.click("Promise Fable Display")
  }

  for target in ["Fable Display", "Characters", "½ U+00BD"] { tab.click(target) }
  expect tab.texts(css(".failing-promises li"))
    == List.filled_by(5, at => "Menu {at} was promised Fable Display Black: Missing ½.")
  tab.click("¼ U+00BC")
  expect tab.texts(css(".failing-promises li"))
    == List.filled_by(6, at => "Menu {at} was promised Fable Display")
}
