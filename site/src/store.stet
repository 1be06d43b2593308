// The register, which is saved in the browser. Every change goes through here, so it can be undone.
import storage
import extra/undo
import widgets/toasts
import ./rules/changes { Change, applied }
import ./rules/register { Register, newly_failing }
import ./sample/foundry

// Undo would erase another tab's work, so that work ends this tab's history.
live slot = storage.slot("register", foundry.register(), on.outside_change: @history.clear())
var history = undo.History<Register>.new(max_steps: 50)

pub live register = @slot.value
pub live is_unreadable = @slot.is_unreadable
pub live is_unsaved = @slot.has_failed
pub live can_undo = @history.can_undo()
pub live can_redo = @history.can_redo()

// `title` is an order, such as "Exclude Italic".
pub data Request { title: Text, changes: List<Change> }

// A request waits here while the person is shown what it would do.
pub var held: Request? = none

// Makes changes at once, unless they'd break an advertised claim.
pub fn request(title: Str, changes: [Change]) {
  {
    if newly_failing(@register, applied(@register, changes)).is_empty() {
      make(changes)
    } else {
      hold(title, changes)
    }
  } catch refusal {
    toasts.show(refusal.message(), kind: :error)
  }
}

pub fn hold(title: Str, changes: [Change]) { @held = Request { title, changes } }

pub fn release() { @held = none }

// Makes changes as one step, without asking. It's for those that the person has seen a preview of.
pub fn make(changes: [Change]) {
  before = @slot.change(saved => replace(edit saved, applied(saved, changes)))
  if before != @register { @history.record(before) }
}

pub fn replace_all(replacement: Register) {
  @history.record(@register)
  @slot.set(replacement)
}

pub fn refusal_of(changes: [Change]) -> Text? {
  _ = applied(@register, changes) catch refusal { return refusal.message() }
  none
}

pub fn undo_step() {
  var shown = copy @register
  if @history.undo(edit shown) { @slot.set(shown) }
}

pub fn redo_step() {
  var shown = copy @register
  if @history.redo(edit shown) { @slot.set(shown) }
}
