// What goes round every screen.
import browser
import icons { Icon }
import router
import widgets/dialog
import widgets/shortcuts { Command }
import widgets/toasts
import widgets/tooltips
import ../store
import ./backups_dialog { BackupsDialog }
import ./change_dialog { HeldRequest }
import ./leaving { AskBeforeClosing }

type Shortcut = undo | redo

const commands = [
  Command { id: Shortcut.undo, label: "Undo", keys: "mod+z" },
  Command { id: Shortcut.redo, label: "Redo", keys: "mod+shift+z" },
]

pub view Layout(children: view()) {
  var listener = shortcuts.Listener()

  <div
    class="shell"
    on.keydown={match @listener.press(event, commands) else return {
      :undo => store.undo_step()
      :redo => store.redo_step()
    }}
  >
    <header>
      <a class="brand" href="/">
        <span class="logo" aria-hidden="true">"ő"</span>"Coverage Register"
      </a>
      <nav>
        is_on_enquiries = router.segments().first() == "enquiries"
        is_on_languages = router.segments().first() == "languages"
        <a href="/" aria-current={if not is_on_enquiries and not is_on_languages { "page" }}>
          <Icon name={icons.library}/>"Families"
        </a>
        <a href="/enquiries" aria-current={if is_on_enquiries { "page" }}>
          <Icon name={icons.inbox}/>"Enquiries"
        </a>
        <a href="/languages" aria-current={if is_on_languages { "page" }}>
          <Icon name={icons.languages}/>"Languages"
        </a>
      </nav>
      <Tools/>
    </header>
    <main class="flow">
      for at, text in store.unreadable_texts key at { <Unreadable text={text}/> }
      children()
    </main>
    <HeldRequest/>
    <AskBeforeClosing/>
    <dialog.ConfirmDialog/>
    <toasts.ToastList/>
    <tooltips.Tooltips/>
  </div>
}

view Unreadable(text: Str) {
  <div class="alert danger unreadable" role="alert">
    <p>
      "A register that was saved in this browser can't be read, so the sample took its place. Its text is kept until you discard it. Open a backup if you have one."
    </p>
    <div class="row">
      <button class="small" on.click={Files.download(File([text], "unreadable-register.txt"))}>
        "Download it"
      </button>
      <button class="small" on.click={ask_to_discard(text)}>"Discard it…"</button>
    </div>
  </div>
}

action ask_to_discard(text: Text) {
  skip if running

  if await dialog.confirm(
    "Discard the register that can't be read?",
    detail: "Undo can't bring it back, so download it first if it might be mended.",
    accept: "Discard",
    is_destructive: true,
  ) {
    store.discard_unreadable(text)
  }
}

view Tools() {
  var shows_backups = false

  <div class="row tools">
    <button
      class="ghost icon"
      aria-label="Undo"
      data-tip="Undo"
      disabled={not store.can_undo}
      on.click={store.undo_step()}
    >
      <Icon name={icons.undo_2}/>
    </button>
    <button
      class="ghost icon"
      aria-label="Redo"
      data-tip="Redo"
      disabled={not store.can_redo}
      on.click={store.redo_step()}
    >
      <Icon name={icons.redo_2}/>
    </button>
    <button class="ghost" aria-label="Backups" on.click={@shows_backups = true}>
      <Icon name={icons.archive}/>
      <span class="wide-only">"Backups"</span>
    </button>
  </div>
  if @shows_backups { <BackupsDialog on.close={@shows_backups = false}/> }
}

pub view NotFound(what: Str) {
  <title>"Not found"</title>
  <div class="empty">
    <h1>"There's no such {what}"</h1>
    <p>"It may have been deleted, or be in another browser's register."</p>
    <a class="button" href="/">"See all families"</a>
  </div>
}
