// The dialog that every form is in. It shows what its changes would do, before they're made.
import widgets/dialog
import widgets/toasts
import ../rules/changes { Change, applied }
import ../rules/impact { Impact, impact }
import ../rules/promise_impact { PromiseImpact, promise_impact }
import ../store
import ./leaving { AskBeforeLeaving }
import ./preview { Preview }

// `changes` is none while the form isn't complete. A click outside does nothing, since it would
// lose what's been typed. `has_picks` is true once there's an edit that sent no input event.
// `unfinished` is what has to be done before the form can be saved, and is said only once someone
// tries.
pub view ChangeDialog(
  title: Str,
  accept: Str,
  changes: List<Change>?,
  has_picks: Bool = false,
  unfinished: Text? = none,
  on.done,
  on.close,
  children: view(),
) {
  var withdraws = false
  var withdraws_promises = false
  var has_input = false
  var has_tried = false
  live is_edited = @has_input or has_picks
  live outcome = try_out(changes)
  live failing = if @outcome is :possible(found, _) { found.failing } else { [] }
  live promises = if @outcome is :possible(_, found) { found } else { PromiseImpact {} }
  live is_harmless = @failing.is_empty() and @promises.is_empty()

  fn submit() {
    @has_tried = true
    if unfinished is not none { return }
    var all = copy (changes else return)
    if @withdraws {
      all.extend(
        @failing.map(it => Change.in_family(it.claim.family, :withdraw(it.claim.language)))
      )
    }

    let_down = @promises.broken.map(it => it.promise)
    if @withdraws_promises { all.extend(let_down.map(it => Change.withdraw_promise(it))) }
    shown_promises = Set.of(let_down + @promises.taken.map(it => it.promise))
    store.make(
      all,
      shown: @failing.map(it => it.claim),
      shown_promises: shown_promises,
    ) catch refusal {
      return toasts.show(refusal.message(), kind: :error)
    }

    on.done()
    on.close()
  }

  // Escape is easily pressed by mistake, as Cancel isn't.
  action escape() {
    skip if running

    if not @is_edited
        or await dialog.confirm(
          "Discard what you've entered?",
          accept: "Discard",
          decline: "Keep editing",
          is_destructive: true,
        ) {
      await on.close()
    }
  }

  if @is_edited { <AskBeforeLeaving/> }
  <dialog.AlertDialog class="change" aria-label={title} on.close={escape()}>
    <form on.submit={submit()} on.input={(@has_input, @has_tried) = (true, false)}>
      <h2>{title}</h2>
      children()
      if @has_tried and unfinished is some(message) {
        <p class="alert danger" role="alert">{message}</p>
      }
      match @outcome {
        :incomplete => {}
        :refused(message) => <p class="alert danger" role="alert">{message}</p>
        :possible(found, _) => <Preview impact={found} promises={@promises}/>
      }
      if not @failing.is_empty() {
        <label>
          <input type="checkbox" checked={edit @withdraws} on.input={event.stop_propagation()}/>
          if @failing.size == 1 { "Stop advertising it too" } else { "Stop advertising them too" }
        </label>
      }
      if not @promises.broken.is_empty() {
        <label>
          <input
            type="checkbox"
            checked={edit @withdraws_promises}
            on.input={event.stop_propagation()}
          />
          if @promises.broken.size == 1 {
            "Withdraw the promise too"
          } else {
            "Withdraw the promises too"
          }
        </label>
      }
      <footer>
        <button type="button" on.click={on.close()}>"Cancel"</button>
        <button
          class={if @is_harmless { "primary" } else { "danger" }}
          disabled={@outcome is not :possible(_, _) and unfinished is none}
        >
          if @is_harmless { {accept} } else { "{accept} anyway" }
        </button>
      </footer>
    </form>
  </dialog.AlertDialog>
}

type Outcome = incomplete | refused(Text) | possible(Impact, PromiseImpact)

fn try_out(changes: List<Change>?) -> Outcome {
  wanted = changes else return :incomplete
  after = applied(store.register, wanted) catch refusal { return :refused(refusal.message()) }
  :possible(impact(store.register, after), promise_impact(store.audit, after))
}

// Asks about a change that has no form of its own.
pub view HeldRequest() {
  if store.held is some(request) {
    <ChangeDialog
      title="{request.title}?"
      accept="Go ahead"
      changes={request.changes}
      on.close={store.release()}
    />
  }
}
