// Asks before work that isn't saved is left behind.
import router
import ../store

// While it's drawn, a link, Back, a reload or closing the tab asks first.
pub view AskBeforeLeaving() {
  task ask {
    await router.ask_before_leaving("Leave, and lose what you haven't saved?")
  }
}

// A register that the browser wouldn't save lasts as long as the tab, so links needn't ask.
pub view AskBeforeClosing() {
  live leaving = router.hold_before_leaving(store.is_unsaved, "Leave without saving?")

  task follow_link {
    run while @leaving.is_held

    @leaving.go_on()
  }
}
