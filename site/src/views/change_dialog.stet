// The dialog that every form is in. It shows what its changes would do, before they're made.
import icons { Icon }
import widgets/dialog
import widgets/toasts
import ../rules/answers { and_list }
import ../rules/changes { Change, applied }
import ../rules/impact { Broken, Impact, impact }
import ../store
import ./leaving { AskBeforeLeaving }

// Past this many broken claims, their reasons are folded away so that all the names stay in view.
const most_explained = 5

// `changes` is none while the form isn't complete. A click outside does nothing, since it would
// lose what's been typed. `has_picks` is true once there's an edit that sent no input event.
pub view ChangeDialog(
  title: Str,
  accept: Str,
  changes: List<Change>?,
  has_picks: Bool = false,
  on.done,
  on.close,
  children: view(),
) {
  var withdraws = false
  var has_input = false
  live is_edited = @has_input or has_picks
  live outcome = try_out(changes)
  live broken = if @outcome is :possible(found) { found.broken } else { [] }

  fn submit() {
    var all = copy (changes else return)
    if @withdraws {
      all.extend(@broken.map(it => Change.in_family(it.claim.family, :withdraw(it.claim.language))))
    }

    store.make(all, shown: @broken.map(it => it.claim)) catch refusal {
      return toasts.show(refusal.message(), kind: :error)
    }

    on.done()
    on.close()
  }

  // Escape is easily pressed by mistake, as Cancel isn't.
  action escape() {
    skip if running

    if not @is_edited
        or await dialog.confirm(
          "Discard what you've entered?",
          accept: "Discard",
          decline: "Keep editing",
          is_destructive: true,
        ) {
      await on.close()
    }
  }

  if @is_edited { <AskBeforeLeaving/> }
  <dialog.AlertDialog class="change" aria-label={title} on.close={escape()}>
    <form on.submit={submit()} on.input={@has_input = true}>
      <h2>{title}</h2>
      children()
      match @outcome {
        :incomplete => {}
        :refused(message) => <p class="alert danger" role="alert">{message}</p>
        :possible(found) => <Preview impact={found}/>
      }
      if not @broken.is_empty() {
        <label>
          <input type="checkbox" checked={edit @withdraws} on.input={event.stop_propagation()}/>
          if @broken.size == 1 { "Stop advertising it too" } else { "Stop advertising them too" }
        </label>
      }
      <footer>
        <button type="button" on.click={on.close()}>"Cancel"</button>
        <button
          class={if @broken.is_empty() { "primary" } else { "danger" }}
          disabled={@outcome is not :possible(_)}
        >
          if @broken.is_empty() { {accept} } else { "{accept} anyway" }
        </button>
      </footer>
    </form>
  </dialog.AlertDialog>
}

type Outcome = incomplete | refused(Text) | possible(Impact)

fn try_out(changes: List<Change>?) -> Outcome {
  wanted = changes else return :incomplete
  after = applied(store.register, wanted) catch refusal { return :refused(refusal.message()) }
  :possible(impact(store.register, after))
}

pub view Preview(impact: Impact) {
  <div class="preview" role="status">
    if impact.broken.is_empty() {
      <p class="success safe"><Icon name={icons.check}/>"This breaks no advertised claim."</p>
    } else {
      <BrokenClaims broken={impact.broken}/>
    }
    if not impact.lost.is_empty() {
      <p class="lost">"Support lost, though not advertised: {and_list(impact.lost)}."</p>
    }
    if not impact.gained.is_empty() {
      <p class="gained">"Support gained: {and_list(impact.gained)}."</p>
    }
  </div>
}

view BrokenClaims(broken: [Broken]) {
  <div class="broken">
    <p class="danger">
      <Icon name={icons.triangle_alert}/>
      <strong>"{broken.size.with_noun("advertised claim", "advertised claims")} would fail"</strong>
    </p>
    if broken.size <= most_explained {
      <Reasons broken={broken}/>
    } else {
      for (family, names) in by_family(broken) key family {
        <div class="names">{names.join(", ")} " " <span>"in {family}"</span></div>
      }
      <details><summary>"Why each fails"</summary><Reasons broken={broken}/></details>
    }
  </div>
}

view Reasons(broken: [Broken]) {
  <ul>
    for item in broken key item.claim {
      <li><b>{item.language}</b>" " <span>"in {item.family}"</span><small>{item.why}</small></li>
    }
  </ul>
}

fn by_family(broken: [Broken]) -> List<(Text, List<Text>)> {
  var names = Map<Text, List<Text>>()
  for item in broken { names.get_or_insert(item.family, []).push(item.language) }
  names.into_list()
}

// Asks about a change that has no form of its own.
pub view HeldRequest() {
  if store.held is some(request) {
    <ChangeDialog
      title="{request.title}?"
      accept="Go ahead"
      changes={request.changes}
      on.done={}
      on.close={store.release()}
    />
  }
}
