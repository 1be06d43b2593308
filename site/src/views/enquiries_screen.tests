import test_tabs { BrowserTab, css, open_tab }
import ./helpers { add_enquiry, choose_language }

with test_tabs

fn rows(tab: BrowserTab) -> List<Text> {
  tab.texts(css("tbody td")).filter(it => not it.is_empty())
}

test "an enquiry can be added, edited and deleted, and each step is saved and can be undone" {
  tab = open_tab("/enquiries")
  expect rows(tab) == ["Rail signs", "Czech, Polish, Romanian"]
  add_enquiry(tab, " Brewery ", ["Danish"], "Øl ½")
  tab.reload()
  expect tab.texts(css("hgroup > *")) == ["Brewery", "Danish, with a text of 3 different letters"]
  tab.click("Edit")
  choose_language(tab, "Czech")
  tab.type("Their text", "Pivo\nØl")
  tab.click("Save")
  tab.click("Enquiries")
  expect rows(tab)[..3] == ["Brewery", "Czech, Danish", "Pivo Øl"]
  tab.click("Delete Brewery")
  tab.click("Delete")
  expect rows(tab).size == 2
  tab.click("Undo")
  tab.click("Undo")
  expect rows(tab)[..3] == ["Brewery", "Danish", "Øl ½"]
}

test "an enquiry can't be saved with a taken name, or with only spaces and no language" {
  tab = open_tab("/enquiries")
  tab.click("Add an enquiry")
  tab.type("Their text", "   ")
  expect tab.is_disabled("Add")
  tab.type("Name", "rail signs")
  expect tab.is_visible("There's already one called “Rail signs”.") and tab.is_disabled("Add")
  tab.type("Name", "Blank")
  expect tab.is_visible("An enquiry needs at least one language, or one letter of text.")
    and tab.is_disabled("Add")
}

test "a text can have 20,000 characters, and a longer one is refused and not cut short" {
  tab = open_tab("/enquiries/rail-signs")
  tab.click("Edit")
  tab.paste("Their text", "𝐀".repeat(20_000))
  expect tab.texts(css(".tally")) == ["1 different letter"] and not tab.is_disabled("Save")
  tab.paste("Their text", "b")
  expect tab.is_visible("That's 20,001 characters, and a text can have up to 20,000.")
    and tab.is_disabled("Save")
}

test "deleting Czech is refused, naming Rail signs" {
  tab = open_tab("/languages")
  tab.click("Delete Czech")
  expect tab.is_visible("That language can't be deleted while it's listed in Rail signs.")
  expect tab.count(css("dialog")) == 0 and tab.is_disabled("Undo")
}

test "a language isn't deleted if another tab lists it while the question is open" {
  tab = open_tab("/languages")
  tab.click("Delete Danish")
  add_enquiry(open_tab("/"), "Brewery", ["Danish"], "")
  tab.click(css("dialog button", text: "Delete"))
  expect tab.is_visible("That language can't be deleted while it's listed in Brewery.")
    and tab.is_visible("Edit Danish")
}

test "an enquiry's form keeps what another tab saved meanwhile" {
  (tab, other) = (open_tab("/enquiries/rail-signs"), open_tab("/enquiries/rail-signs"))
  tab.click("Edit")
  tab.type("Name", "Tram signs")
  tab.click("Remove: Czech")
  other.click("Edit")
  choose_language(other, "Danish")
  other.type("Their text", "Øl")
  other.click("Save")
  tab.click("Save")
  expect tab.texts(css("hgroup > *"))
    == ["Tram signs", "Danish, Polish and Romanian, with a text of 2 different letters"]
}

test "a register from before there were enquiries opens with none" {
  tab = open_tab("/enquiries")
  tab.store(:local, "register", `{"families":[{"id":"bare","name":"Bare"}],"languages":[]}`)
  expect tab.is_visible("There are no enquiries yet.") and tab.count(css(".unreadable")) == 0
}

test "starting over with no families keeps the enquiries" {
  tab = open_tab("/")
  for target in ["Backups", "With no families", "Replace", "Enquiries"] { tab.click(target) }
  expect rows(tab) == ["Rail signs", "Czech, Polish, Romanian"]
}
