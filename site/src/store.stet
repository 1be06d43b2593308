// The register, which is saved in the browser. Every change goes through here, so it can be undone.
import storage
import extra/undo
import widgets/toasts
import ./rules/changes { Change, applied, applied_as_shown }
import ./rules/promises { Audit }
import ./rules/register { Claim, Promise, Register }
import ./sample/foundry

// Before the slot saves over a text that it can't read, it copies that to a key that starts so.
const set_aside_prefix = "register.unread"

// Undo would erase another tab's work, so that work ends this tab's history.
live slot = storage.slot("register", foundry.register(), on.outside_change: @history.clear())
var history = undo.History<Register>.new(max_steps: 50)

pub live register = @slot.value
pub live audit = Audit(@register)
pub live broken = @audit.broken
pub live is_unsaved = @slot.has_failed
pub live can_undo = @history.can_undo()
pub live can_redo = @history.can_redo()

// What was saved as a register and can't be read, until someone discards it.
pub var unreadable = List<Text>()
live other_tabs = storage.watch("register", on.outside_change: find_unreadable())

task follow_slot {
  restart on @slot.is_unreadable

  find_unreadable()
}

// `title` is an order, such as "Exclude Italic".
pub data Request { title: Text, changes: List<Change> }

// A request waits here while the person is shown what it would do.
pub var held: Request? = none

// Makes changes at once, unless they'd break an advertised claim or a promise, or take a promise
// that the person hasn't been told of.
pub fn request(title: Str, changes: [Change], shown_promises: Set<Promise> = Set()) {
  make(changes, shown_promises: shown_promises) catch refusal {
    if refusal is :unshown_claim | :unshown_promise { return hold(title, changes) }
    toasts.show(refusal.message(), kind: :error)
  }
}

pub fn hold(title: Str, changes: [Change]) { @held = Request { title, changes } }

pub fn release() { @held = none }

// Makes changes as one step, without asking. It fails if they'd break a claim or a promise that
// wasn't shown.
pub fn make(changes: [Change], shown: [Claim] = [], shown_promises: Set<Promise> = Set()) {
  before = @slot.change(
    saved => replace(edit saved, applied_as_shown(saved, changes, shown, shown_promises))
  )
  if before != @register { @history.record(before) }
  find_unreadable()
}

pub fn replace_all(replacement: Register) {
  @history.record(@register)
  save(replacement)
}

pub fn refusal_of(changes: [Change]) -> Text? {
  _ = applied(@register, changes) catch refusal { return refusal.message() }
  none
}

pub fn undo_step() {
  var shown = copy @register
  if @history.undo(edit shown) { save(shown) }
}

pub fn redo_step() {
  var shown = copy @register
  if @history.redo(edit shown) { save(shown) }
}

pub fn discard_unreadable(text: Str) {
  pending: Register? = if @is_unsaved { copy @register } else { none }
  for key in unreadable_keys() {
    if Storage.get(:local, key) == text { _ = Storage.set(:local, key, none) }
  }

  // There may now be room for what couldn't be saved beside it.
  if pending is some(shown) { @slot.set(shown) }
  find_unreadable()
}

fn save(whole: Register) {
  @slot.set(whole)
  find_unreadable()
}

fn find_unreadable() {
  @unreadable = Set.of(unreadable_keys().filter_map(key => Storage.get(:local, key))).into_list()
}

fn unreadable_keys() -> List<Text> {
  Storage.keys(:local)
    .filter(key => key.starts_with(set_aside_prefix) or (key == "register" and @slot.is_unreadable))
}
