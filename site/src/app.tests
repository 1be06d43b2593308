import test_tabs { BrowserTab, css, open_tab, role }
import ./views/helpers { add_enquiry, ask }

with test_tabs

const addresses = [
  "/", "/languages", "/families/halden", "/families/halden?tab=additions",
  "/families/halden?tab=styles", "/families/halden?tab=characters", "/families/halden?tab=accents",
  "/families/halden?tab=readers", "/families/halden/edition", "/enquiries", "/enquiries/rail-signs",
]

test "the README's example runs as shown" {
  tab = open_tab("/")
  expect ask(tab, "Halden Text", "Romanian")
    == ["Not in every style.", "Has every letter.", "Missing ș Ș ț Ț.", "Has every letter."]
  tab.click("See which few additions would give Halden Text more languages")
  expect tab.is_visible("5 additions would unlock 6 languages")
  expect tab.texts(css(".sorts span"))[3..] == ["ș Ș", "ț Ț"]
    and tab.texts(css(".unlocks li")).has("Romanian")
  for target in ["Characters", "ł U+0142"] { tab.click(target) }
  expect tab.texts(css(".preview"))
    == ["1 advertised claim would fail Polish in Halden Text Regular, Italic and Bold: Missing ł."]
  tab.click("Keep them")
  expect tab.stored(:local, "register") is none
}

test "an unknown address says so" {
  tab = open_tab("/nowhere")
  expect tab.is_visible("There's no such page")
  tab.visit("/families/nobody/edition")
  expect tab.is_visible("There's no such family")
  tab.visit("/enquiries/nobody")
  expect tab.is_visible("There's no such enquiry")
}

test "every screen fits a phone" {
  set_time_limit(2m)
  tab = open_tab("/")
  tab.resize(390, 800)
  for address in addresses {
    tab.visit(address)
    expect not tab.overflows_horizontally(css("html"))
  }
}

test "an enquiry with long words and a broken promise fits a phone" {
  set_time_limit(2m)
  tab = open_tab("/")
  tab.resize(390, 800)
  name = "Donaudampfschifffahrtsgesellschaftskapitän"
  add_enquiry(tab, name, ["German"], name.repeat(3))
  tab.click("Promise Fable Display")
  tab.click("Edit")
  tab.paste("Their text", "ř")
  expect not tab.overflows_horizontally(css("dialog"))
  for target in ["Save anyway", "Enquiries", "Families", "Fable Display"] {
    tab.click(target)
    expect not tab.overflows_horizontally(css("html"))
  }
}

test "no screen breaks under random use" {
  set_time_limit(5m)
  tab = open_tab(addresses[each(0..addresses.size)])
  tab.run_random_steps(30)
}

test "every screen copes with a register that has no languages" {
  tab = open_tab("/")
  tab.store(:local, "register", `{"families":[{"id":"halden","name":"Bare"}]}`)
  for address in addresses {
    tab.visit(address)
    expect tab.count(css("h1")) == 1 and tab.count(css(".unreadable")) == 0
  }
}

test "the person is told if the browser won't save" {
  tab = open_tab("/families/fable")
  tab.click("Advertise French")
  expect tab.count(role(:alert)) == 0
  tab.set_storage_full(true)
  tab.click("Advertise German")
  expect tab.has_text(role(:alert), "saved")
}

test "an edition's cuts aren't lost to a link without a question" {
  tab = open_tab("/families/fable/edition")
  tab.click("ø U+00F8")
  tab.click("Languages")
  expect tab.texts(css(".sizes dd")) == ["1 of 1", "205 of 206", "16 of 19"]
}

type Unsaved =
  | cuts
  | style_left_out
  | edition_name
  | new_style
  | style
  | duplicate
  | characters
  | new_language
  | language
  | check
  | new_enquiry
  | enquiry_languages

// Reaches the work by a link, so that there's somewhere for Back to go.
fn tab_with(work: Unsaved) -> BrowserTab {
  tab = open_tab("/")
  clicks: List<Text> = match work {
    :cuts | :style_left_out | :edition_name => ["Marlin Grotesk", "Cut a smaller edition"]
    :new_style => ["Marlin Grotesk", "Styles", "Add a style"]
    :style => ["Marlin Grotesk", "Styles", "Edit Italic"]
    :duplicate => ["Marlin Grotesk", "Styles", "Duplicate Italic"]
    :characters => ["Marlin Grotesk", "Characters", "Add characters"]
    :new_language => ["Languages", "Add a language"]
    :language => ["Languages", "Edit Polish"]
    :check => ["Marlin Grotesk", "Readers", "Polish in Italic: Approved"]
    :new_enquiry => ["Enquiries", "Add an enquiry"]
    :enquiry_languages => ["Enquiries", "Rail signs", "Edit"]
  }

  for target in clicks { tab.click(target) }
  match work {
    :cuts => tab.click("ø U+00F8")
    :style_left_out => tab.click("Italic")
    :edition_name => tab.type("Name", "Small")
    :duplicate => tab.click(css("dialog [role=switch]"))
    :check => tab.type("Their comments, if any", "Tight.")
    :enquiry_languages => tab.click("Remove: Czech")
    else => tab.type(css("dialog textarea"), "ə")
  }

  tab
}

test "unsaved work is never thrown away without a question" {
  set_time_limit(5m)
  tab = tab_with(Unsaved.all[each(0..Unsaved.all.size)])
  before = tab.screen()
  if tab.count(css("dialog")) > 0 {
    tab.press("escape")
    tab.click("Keep editing")
  }

  // A test's tab says no when it's asked about Back, and yes about a reload.
  tab.back()
  expect tab.screen() == before
  tab.reload()
  expect tab.browser_messages().last() == "Leave site?"
}

test "nothing is asked once work is saved or discarded, or before there is any" {
  tab = tab_with(:cuts)
  tab.click("Create the edition")
  tab.click("Cut a smaller edition")
  tab.click("Languages")
  tab.click("Edit Polish")
  tab.press("escape")
  tab.click("Add a language")
  tab.type("Name", "Tiny")
  tab.press("escape")
  tab.click("Discard")
  expect tab.count(css("dialog")) == 0
  tab.reload()
  expect tab.browser_messages().is_empty()
}

test "closing the tab asks first while the browser won't save" {
  tab = open_tab("/families/fable")
  tab.set_storage_full(true)
  tab.click("Advertise German")
  tab.click("Languages")
  expect tab.address() == "/languages"
  tab.reload()
  expect tab.browser_messages() == ["Leave site?"]
}

test "a claim about a language that has gone isn't counted" {
  tab = open_tab("/")
  tab.store(:local, "register", `{"families":[{"id":"bare","name":"Bare","advertised":["gone"]}]}`)
  expect tab.texts(css(".claims")) == ["Nothing is advertised"]
  tab.visit("/families/bare/edition")
  expect tab.texts(css(".sizes dd")).last() == "0 of 0"
}
