// The register, which is saved in the browser. Every change goes through here, so it can be undone.
import json
import storage
import extra/undo
import widgets/toasts
import ./rules/changes { Change, applied, applied_as_shown }
import ./rules/promises { Audit }
import ./rules/register { Claim, Promise, Register }
import ./sample/foundry

// Before the slot saves over a text that it can't read, it copies that to a key that starts so.
const set_aside_prefix = "register.unread"

live slot = storage.slot("register", foundry.register(), on.outside_change: start_from_saved())
live other_tabs = storage.watch("register", on.outside_change: look_at_storage())
var history = undo.History<Register>.new(max_steps: 50)

// The saved text that this tab's register and history go back to.
var base_text = saved_text()

pub live register = @slot.value
pub live audit = Audit(@register)
pub live broken = @audit.broken
pub live is_unsaved = @slot.has_failed
pub live can_undo = @history.can_undo()
pub live can_redo = @history.can_redo()

// What was saved as a register and can't be read, until someone discards it.
pub var unreadable = List<Text>()

task follow_slot {
  restart on @slot.is_unreadable

  find_unreadable()
}

// `title` is an order, such as "Exclude Italic".
pub data Request { title: Text, changes: List<Change> }

// A request waits here while the person is shown what it would do.
pub var held: Request? = none

// Makes changes at once, unless they'd break an advertised claim or a promise, or take a promise
// that the person hasn't been told of.
pub fn request(title: Str, changes: [Change], shown_promises: Set<Promise> = Set()) {
  make(changes, shown_promises: shown_promises) catch refusal {
    if refusal is :unshown_claim | :unshown_promise { return hold(title, changes) }
    toasts.show(refusal.message(), kind: :error)
  }
}

pub fn hold(title: Str, changes: [Change]) { @held = Request { title, changes } }

pub fn release() { @held = none }

// Makes changes as one step, without asking. It fails if they'd break a claim or a promise that
// wasn't shown.
pub fn make(changes: [Change], shown: [Claim] = [], shown_promises: Set<Promise> = Set()) {
  before = @slot.change(
    saved => replace(edit saved, applied_as_shown(saved, changes, shown, shown_promises))
  )
  if before != @register { @history.record(before) }
  after_saving()
}

pub fn replace_all(replacement: Register) {
  var replaced = copy @register

  // Undo has to bring back the other tab's work, and not this tab's older copy.
  if is_behind() {
    if json.try_decode<Register>(saved_text() else "") is some(theirs) { replaced = theirs }
    start_from_saved()
  }

  @history.record(replaced)
  save(replacement)
}

pub fn refusal_of(changes: [Change]) -> Text? {
  _ = applied(@register, changes) catch refusal { return refusal.message() }
  none
}

pub fn undo_step() {
  look_at_storage()
  var shown = copy @register
  if @history.undo(edit shown) { save(shown) }
}

pub fn redo_step() {
  look_at_storage()
  var shown = copy @register
  if @history.redo(edit shown) { save(shown) }
}

pub fn discard_unreadable(text: Str) {
  pending: Register? = if @is_unsaved { copy @register } else { none }
  for key in unreadable_keys() {
    if Storage.get(:local, key) == text { _ = Storage.set(:local, key, none) }
  }

  // There may now be room for what couldn't be saved beside it.
  if pending is some(shown) and not is_behind() { save(shown) }
  find_unreadable()
}

fn save(whole: Register) {
  @slot.set(whole)
  after_saving()
}

fn after_saving() {
  if not @is_unsaved { @base_text = saved_text() }
  look_at_storage()
}

// Undo would erase another tab's work, so that work ends this tab's history.
fn look_at_storage() {
  if is_behind() { @history.clear() }
  find_unreadable()
}

fn start_from_saved() {
  @history.clear()
  @base_text = saved_text()
}

// Whether another tab has saved something that the slot hasn't taken. It takes nothing while its
// own last save has failed, and a tab that's busy or frozen hears late.
fn is_behind() -> Bool { saved_text() is some(text) and text != @base_text }

fn saved_text() -> Text? { Storage.get(:local, "register") }

fn find_unreadable() {
  @unreadable = Set.of(unreadable_keys().filter_map(key => Storage.get(:local, key))).into_list()
}

fn unreadable_keys() -> List<Text> {
  Storage.keys(:local)
    .filter(key => key.starts_with(set_aside_prefix) or (key == "register" and @slot.is_unreadable))
}
