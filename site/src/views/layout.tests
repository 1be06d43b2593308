import random
import test_tabs { BrowserTab, css, open_tab, wait }
import ./helpers { open_with_text }

with test_tabs

test "an unreadable register is offered through saves and reloads, until it's discarded" {
  tab = open_with_text(`{"families":7}`, "/families/fable?tab=characters")
  tab.click("Add characters")
  tab.type("New characters", "ǹ")
  tab.click("Add")
  tab.reload()
  expect tab.count(css(".unreadable")) == 1
  tab.click("Download it")
  expect tab.downloads().map(file => file.text()) == [`{"families":7}`]
  tab.click("Discard it…")
  tab.click("Discard")
  expect tab.count(css(".unreadable")) == 0
  tab.reload()
  expect tab.count(css(".unreadable")) == 0 and tab.is_visible("ǹ U+01F9")
}

// This takes the browser's real limit, which has no room for a second copy.
test "an unreadable register that's too large to set aside isn't saved over" {
  set_time_limit(2m)
  large = "x".repeat(3_000_000)
  tab = open_with_text(large, "/families/fable")
  expect not tab.overflows_horizontally(css("html"))
  tab.click("Advertise French")
  tab.click("Download it")
  expect tab.downloads().map(file => file.text() == large) == [true]

  // That makes room for the edit.
  tab.click("Discard it…")
  tab.click("Discard")
  tab.reload()
  expect tab.count(css(".unreadable")) == 0 and not tab.is_checked("Advertise French")
}

type Step = damage | damage_unheard | save | undo | start_over | reload | keep | discard

fn offered(tab: BrowserTab) -> List<Text> {
  earlier = tab.downloads().size
  for at in 1..=tab.count(css(".unreadable")) {
    wait(1s)  // A browser drops downloads that come more than ten at once.
    tab.click(css(".unreadable:nth-of-type({at}) button", text: "Download it"))
  }

  tab.downloads()[earlier..].map(file => file.text())
}

test "each tab offers exactly the unreadable texts that nobody has discarded" {
  set_time_limit(2m)
  var steps = Step.all.flat_map(step => [step, step]), rng = random.new(each(0..6))
  rng.shuffle(edit steps)
  var kept: List<Text> = [" \{\"families\":7}\r\n"]
  tab = open_with_text(kept[0], "/families/fable")
  other = open_tab("/nowhere")
  for at, step in steps {
    match step {
      :damage | :damage_unheard => {
        tab.click("Advertise French")
        kept.push("ǹ{at}")
        tab.store(:local, "register", "ǹ{at}", is_heard: step == :damage)
        if step == :damage_unheard { tab.click("Advertise French") }
      }
      :save => tab.click("Advertise French")
      :undo => if not tab.is_disabled("Undo") { tab.click("Undo") }
      :start_over => for target in ["Backups", "With the sample", "Replace", "Fable Display"] {
        tab.click(target)
      }
      :reload => tab.reload()
      :keep | :discard => {
        first = offered(tab).first() else continue
        tab.click(css(".unreadable:nth-of-type(1) button", text: "Discard it…"))
        tab.click(if step == :discard { "Discard" } else { "Cancel" })
        if step == :discard { kept.retain(text => text != first) }
      }
    }

    expect offered(tab).sorted() == kept.sorted()
  }

  expect offered(other).sorted() == kept.sorted()
}
