import test_tabs { css, open_tab }
import ../rules/backups
import ../sample/foundry
import ./helpers { choose_backup }

with test_tabs

test "a backup can be downloaded, and opened after starting over" {
  tab = open_tab("/")
  tab.click("Backups")
  tab.click("Download a backup")
  expect tab.downloads().map(file => backups.read(file.body.utf8_lossy()))
    == [some(foundry.register())]
  tab.click("With no families")
  tab.click("Replace")
  expect tab.count(css(".family-card")) == 0
    and tab.is_visible("No families yet. Add one, and paste its styles' character lists.")
  choose_backup(tab, backups.write(foundry.register()))
  expect tab.is_visible("Replace the register with this backup of 3 families and 64 languages?")
  tab.click("Replace")
  expect tab.count(css(".family-card")) == 3
  tab.click("Undo")
  expect tab.count(css(".family-card")) == 0
}

test "the wrong file changes nothing" {
  tab = open_tab("/")
  choose_backup(tab, "\{}", name: "other.json")
  expect tab.has_text(css("dialog .alert"), "“other.json” isn't a backup from this page")
  tab.click("Close")
  expect tab.count(css(".family-card")) == 3 and tab.is_disabled("Undo")
}

test "a saved register that can't be read isn't passed off as the sample" {
  tab = open_tab("/")
  expect tab.count(css(".unreadable")) == 0
  tab.store(:local, "register", "\{\"families\":7}")
  tab.reload()
  expect tab.count(css(".unreadable")) == 1
}
