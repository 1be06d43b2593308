// The register that the screens show, and the ways to change it. A new way calls `make` or
// `replace_all`, which save it as one step to undo, and needs to call nothing else.
import extra/undo
import widgets/toasts
import ./rules/changes { Change, applied, applied_as_shown }
import ./rules/promise_stakes { Audit }
import ./rules/register { Claim, Promise, Register }
import ./saving { saved_register }
import ./unreadable { unreadable_registers }

var history = undo.History<Register>.new(max_steps: 50)

// Undo would erase another tab's work, so that work ends this tab's history.
live saved =
  saved_register(on.other_tab_saved: @history.clear(), on.storage_changed: @damaged.find())

live damaged = unreadable_registers(@saved)

pub live register = @saved.value
pub live audit = Audit(@register)
pub live broken = @audit.broken
pub live is_unsaved = @saved.has_failed
pub live can_undo = @history.can_undo()
pub live can_redo = @history.can_redo()
pub live unreadable_texts = @damaged.texts

// `title` is an order, such as "Exclude Italic".
pub data Request { title: Text, changes: List<Change> }

// A request waits here while the person is shown what it would do.
pub var held: Request? = none

// Makes changes at once, unless they'd break an advertised claim or a promise, or take a promise
// that the person hasn't been told of.
pub fn request(title: Str, changes: [Change], shown_promises: Set<Promise> = Set()) {
  make(changes, shown_promises: shown_promises) catch refusal {
    if refusal is :unshown_claim | :unshown_promise { return hold(title, changes) }
    toasts.show(refusal.message(), kind: :error)
  }
}

pub fn hold(title: Str, changes: [Change]) { @held = Request { title, changes } }

pub fn release() { @held = none }

// Makes changes as one step, without asking. It fails if they'd break a claim or a promise that
// wasn't shown.
pub fn make(changes: [Change], shown: [Claim] = [], shown_promises: Set<Promise> = Set()) {
  before = @saved.change(latest => applied_as_shown(latest, changes, shown, shown_promises))
  if before != @register and not @saved.is_behind() { @history.record(before) }
}

pub fn replace_all(replacement: Register) {
  // Undo has to bring back another tab's work, and not this tab's older copy.
  replaced = @saved.catch_up()
  @history.record(replaced)
  @saved.set(replacement)
}

pub fn refusal_of(changes: [Change]) -> Text? {
  _ = applied(@register, changes) catch refusal { return refusal.message() }
  none
}

pub fn undo_step() { travel(:back) }

pub fn redo_step() { travel(:forward) }

type Direction = back | forward

fn travel(direction: Direction) {
  @saved.listen()
  var shown = copy @register
  has_moved = if direction == :back { @history.undo(edit shown) } else { @history.redo(edit shown) }
  if has_moved { @saved.set(shown) }
}

pub fn discard_unreadable(text: Str) {
  pending: Register? = if @is_unsaved { copy @register } else { none }
  @damaged.erase(text)

  // There may now be room for what couldn't be saved beside it.
  if pending is some(shown) and not @saved.is_behind() { @saved.set(shown) }
}
