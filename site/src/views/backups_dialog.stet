// Taking the register out of this browser, and replacing it.
import browser
import icons { Icon }
import router
import uploads
import widgets/dialog
import widgets/toasts
import ../rules/backups
import ../rules/promise_names { with_promises_named }
import ../rules/register { Register }
import ../sample/foundry
import ../store

pub view BackupsDialog(on.close) {
  var problem: Text? = none

  // With no replacement, it keeps the languages and enquiries, as they are once the question is
  // answered.
  action replace_with(replacement: Register?, question: Text) {
    skip if running

    detail = with_promises_named(
      "Undo can bring back what's here now, until you close or reload this tab, or another tab saves.",
      store.register,
      store.register.promises.filter(
        it => not (replacement is some(next) and next.promises.has(it))
      ),
    )
    if await dialog.confirm(question, detail: detail, accept: "Replace", is_destructive: true) {
      store.replace_all(replacement
        else Register { ..store.register, families: [], promises: Set() })
      toasts.show("The register now has {contents(store.register)}.", kind: :success)
      router.push("/")
      await on.close()
    }
  }

  action open(file: File) {
    skip if running

    @problem = none
    if backups.read(await Files.read_text(file) else "") is some(register) {
      replace_with(copy register, "Replace the register with this backup of {contents(register)}?")
    } else {
      @problem =
        "“{Files.name(file)}” isn't a backup from this page, or it's damaged. Nothing was changed."
    }
  }

  <dialog.Dialog aria-label="Backups" on.close={on.close()}>
    <div class="stack">
      <h2>"Backups"</h2>
      <p>
        "The register has {contents(store.register)}, and is saved only in this browser. A backup keeps it safe, and lets you pass it to a colleague."
      </p>
      <div class="row">
        <button
          class="primary"
          on.click={Files.download(File([backups.write(store.register)], "coverage-register.json"))}
        >
          <Icon name={icons.download}/>
          "Download a backup"
        </button>
        <uploads.FileButton
          accept=".json"
          multiple={false}
          on.files={for file in value { open(file) }}
        >
          <Icon name={icons.upload}/>
          "Open a backup"
        </uploads.FileButton>
      </div>
      if @problem is some(message) { <p class="alert danger" role="alert">{message}</p> }
      <h3>"Start over"</h3>
      <div class="row">
        <button
          on.click={replace_with(
            none,
            "Remove every family, and keep the languages and enquiries?",
          )}
        >
          "With no families"
        </button>
        <button
          on.click={replace_with(foundry.register(), "Replace the register with the sample?")}
        >
          "With the sample"
        </button>
        <button class="ghost end" on.click={on.close()}>"Close"</button>
      </div>
    </div>
  </dialog.Dialog>
}

fn contents(register: Register) -> Text {
  "{register.families.size.with_noun("family", "families")} and {register.languages.size.with_noun("language", "languages")}"
}
