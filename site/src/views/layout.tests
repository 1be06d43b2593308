import test_tabs { BrowserTab, css, open_blank_tab }

with test_tabs

fn open_with(saved: Str, address: Str) -> BrowserTab {
  tab = open_blank_tab()
  tab.store(:local, "register", saved)
  tab.visit(address)
  tab
}

test "an unreadable register is offered through saves and reloads, until it's discarded" {
  tab = open_with(`{"families":7}`, "/families/fable?tab=characters")
  tab.click("Add characters")
  tab.type("New characters", "ǹ")
  tab.click("Add")
  tab.reload()
  expect tab.count(css(".unreadable")) == 1
  tab.click("Download it")
  expect tab.downloads().map(file => file.text()) == [`{"families":7}`]
  tab.click("Discard it…")
  tab.click("Discard")
  expect tab.count(css(".unreadable")) == 0
  tab.reload()
  expect tab.count(css(".unreadable")) == 0 and tab.is_visible("ǹ U+01F9")
}

// This takes the browser's real limit, which has no room for a second copy.
test "an unreadable register that's too large to set aside isn't saved over" {
  set_time_limit(2m)
  large = "x".repeat(3_000_000)
  tab = open_with(large, "/families/fable")
  expect not tab.overflows_horizontally(css("html"))
  tab.click("Advertise French")
  tab.click("Download it")
  expect tab.downloads().map(file => file.text() == large) == [true]

  // That makes room for the edit.
  tab.click("Discard it…")
  tab.click("Discard")
  tab.reload()
  expect tab.count(css(".unreadable")) == 0 and not tab.is_checked("Advertise French")
}
