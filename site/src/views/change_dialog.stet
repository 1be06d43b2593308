// A form that shows what its changes would do, and then makes them.
import widgets/toasts
import ../rules/changes { Change, applied }
import ../rules/impact { Impact, impact }
import ../rules/promise_impact { PromiseImpact, promise_impact }
import ../store
import ./form_dialog { FormDialog }
import ./preview { Preview }

// A form in its dialog. It counts as edited once any of its fields has had input.
pub view ChangeDialog(
  title: Str,
  accept: Str,
  changes: List<Change>?,
  on.done,
  on.close,
  children: view(),
) {
  var is_edited = false

  <FormDialog title={title} is_edited={@is_edited} on.close={on.close()}>
    <ChangeForm
      title={title}
      accept={accept}
      changes={changes}
      on.input={@is_edited = true}
      on.done={on.done()}
      on.close={on.close()}
    >
      children()
    </ChangeForm>
  </FormDialog>
}

// `changes` is none while the form isn't complete. While it `is_paused`, it can always be submitted
// and never saves, so the caller can answer `on.submit` by saying why.
pub view ChangeForm(
  title: Str,
  accept: Str,
  changes: List<Change>?,
  is_paused: Bool = false,
  on.done,
  on.close,
  children: view(),
  ...form,
) {
  var withdraws = false
  var withdraws_promises = false
  live outcome = try_out(changes)
  live failing = if @outcome is :possible(found, _) { found.failing } else { [] }
  live promises = if @outcome is :possible(_, found) { found } else { PromiseImpact {} }
  live is_harmless = @failing.is_empty() and @promises.is_empty()

  fn submit() {
    if is_paused { return }
    var all = copy (changes else return)
    if @withdraws {
      all.extend(
        @failing.map(it => Change.in_family(it.claim.family, :withdraw(it.claim.language)))
      )
    }

    let_down = @promises.broken.map(it => it.promise)
    if @withdraws_promises { all.extend(let_down.map(it => Change.withdraw_promise(it))) }
    shown_promises = Set.of(let_down + @promises.taken.map(it => it.promise))
    store.make(
      all,
      shown: @failing.map(it => it.claim),
      shown_promises: shown_promises,
    ) catch refusal {
      return toasts.show(refusal.message(), kind: :error)
    }

    on.done()
    on.close()
  }

  <form on.submit={submit()} ...>
    <h2>{title}</h2>
    children()
    match @outcome {
      :incomplete => {}
      :refused(message) => <p class="alert danger" role="alert">{message}</p>
      :possible(found, _) => <Preview impact={found} promises={@promises}/>
    }
    if not @failing.is_empty() {
      <label>
        <input type="checkbox" checked={edit @withdraws} on.input={event.stop_propagation()}/>
        if @failing.size == 1 { "Stop advertising it too" } else { "Stop advertising them too" }
      </label>
    }
    if not @promises.broken.is_empty() {
      <label>
        <input
          type="checkbox"
          checked={edit @withdraws_promises}
          on.input={event.stop_propagation()}
        />
        if @promises.broken.size == 1 {
          "Withdraw the promise too"
        } else {
          "Withdraw the promises too"
        }
      </label>
    }
    <footer>
      <button type="button" on.click={on.close()}>"Cancel"</button>
      <button
        class={if @is_harmless { "primary" } else { "danger" }}
        disabled={@outcome is not :possible(_, _) and not is_paused}
      >
        if @is_harmless { {accept} } else { "{accept} anyway" }
      </button>
    </footer>
  </form>
}

type Outcome = incomplete | refused(Text) | possible(Impact, PromiseImpact)

fn try_out(changes: List<Change>?) -> Outcome {
  wanted = changes else return :incomplete
  after = applied(store.register, wanted) catch refusal { return :refused(refusal.message()) }
  :possible(impact(store.register, after), promise_impact(store.audit, after))
}

// Asks about a change that has no form of its own.
pub view HeldRequest() {
  if store.held is some(request) {
    <ChangeDialog
      title="{request.title}?"
      accept="Go ahead"
      changes={request.changes}
      on.close={store.release()}
    />
  }
}
