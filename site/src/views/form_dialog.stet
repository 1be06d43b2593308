// The dialog that every form is in. It asks before what's been entered is lost.
import widgets/dialog
import ./leaving { AskBeforeLeaving }

// A click outside does nothing, since it would lose what's been typed.
pub view FormDialog(title: Str, is_edited: Bool, on.close, children: view()) {
  // Escape is easily pressed by mistake, as Cancel isn't.
  action escape() {
    skip if running

    if not is_edited
        or await dialog.confirm(
          "Discard what you've entered?",
          accept: "Discard",
          decline: "Keep editing",
          is_destructive: true,
        ) {
      await on.close()
    }
  }

  if is_edited { <AskBeforeLeaving/> }
  <dialog.AlertDialog class="change" aria-label={title} on.close={escape()}>
    children()
  </dialog.AlertDialog>
}
