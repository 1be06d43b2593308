// A type foundry's register of which fonts support which languages. The rules are in rules/, the
// saved register is in store.stet, and these are the screens.
import calls { CallError }
import widgets/dialog
import ./rules/changes
import ./rules/plans
import ./rules/style { Style }
import ./sample/foundry
import ./store
import ./views/change_dialog
import ./views/edition_screen
import ./views/enquiries_screen
import ./views/enquiry_screen
import ./views/family_screen
import ./views/languages_screen
import ./views/layout { Layout, NotFound }
import ./views/overview

// No screen writes positioning or a check into a style by itself, as it could into one that it's
// about to add. A plan does so only on a copy.
claim never uses Style.position except [changes.applied, plans.best_plans, foundry.register]
claim never uses Style.record_check except [changes.applied, foundry.register]

// Only these write what's saved.
claim never uses Storage.set except [
  store.make,
  store.replace_all,
  store.undo_step,
  store.redo_step,
  store.discard_unreadable,
]

// An unreadable register goes only once someone has confirmed that it can.
claim before store.discard_unreadable(_) { dialog.confirm returned true }

// A screen that shows no preview has to go through `request`, which asks before it breaks a claim
// or a promise.
claim never uses store.make except [
  store.request,
  change_dialog.ChangeForm,
  edition_screen.EditionScreen,
]

view UnknownAddress(_error: CallError) at else in Layout { <NotFound what="page"/> }
