// Keeps the register in the browser's storage, and notices what other tabs save there.
import json
import storage
import ./rules/register { Register }
import ./sample/foundry

pub const register_key = "register"

// `change` and `set` do their own bookkeeping, so nothing has to be called before or after them.
// `on.other_tab_saved` may run more than once for one save. `on.storage_changed` runs whenever this
// tab or another may have written under the key, or under a longer one that starts with it.
pub helper saved_register(on.other_tab_saved, on.storage_changed) {
  // The slot tells only of saves that it takes, and it takes none while its own last save has
  // failed. The watch hears those too, as well as writes to the longer keys. But it can't replace
  // the slot's listener, which also runs when `change` finds a save that this tab never heard of.
  live slot = storage.slot(register_key, foundry.register(), on.outside_change: accept_saved())
  live watch = storage.watch(register_key, on.outside_change: listen())

  // The last text that this tab saved or accepted. Any other is another tab's work.
  var known_text = saved_text()

  // What this tab shows, which isn't in storage if `has_failed`.
  pub live value = @slot.value
  pub live has_failed = @slot.has_failed
  pub live is_unreadable = @slot.is_unreadable

  // Saves what `changed` makes of the latest register, and returns the one that it replaced.
  pub fn change<E>(changed: pure fn(Register) -> Register fails E) -> Register fails E {
    before = @slot.change(latest => replace(edit latest, changed(latest)))
    after_writing()
    before
  }

  // Saves over whatever is there.
  pub fn set(whole: Register) {
    @slot.set(whole)
    after_writing()
  }

  // Whether another tab has saved something that this one doesn't show.
  pub fn is_behind() -> Bool { saved_text() is some(text) and text != @known_text }

  // Returns the latest register, even if only another tab has it. This tab is then no longer
  // behind.
  pub fn catch_up() -> Register {
    if not is_behind() { return @value }
    accept_saved()
    json.try_decode<Register>(@known_text else "") else @value
  }

  // A tab that's busy or frozen hears late, so this can also be called to hear at once.
  pub fn listen() {
    if is_behind() { on.other_tab_saved() }
    on.storage_changed()
  }

  fn accept_saved() {
    @known_text = saved_text()
    on.other_tab_saved()
  }

  fn after_writing() {
    if @has_failed { return listen() }
    @known_text = saved_text()
    on.storage_changed()
  }
}

fn saved_text() -> Text? { Storage.get(:local, register_key) }
