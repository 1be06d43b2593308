// What the screens show of promises.
import ../rules/promise_names { with_names }
import ../rules/register { Promise }
import ../store

// Flags each of these, which are broken.
pub view BrokenPromises(broken: Set<Promise>) {
  for item in with_names(store.register, broken) {
    <div class="alert danger broken-promise">
      <p>
        <strong>"Broken promise: "</strong>
        <a href="/families/{item.promise.family}">{item.family}</a>
        " no longer meets "
        <a href="/enquiries/{item.promise.enquiry}">{item.enquiry}</a>
        "."
      </p>
      <button
        class="small"
        aria-label="Withdraw the broken promise of {item.family} to {item.enquiry}"
        on.click={withdraw(item.promise)}
      >
        "Withdraw it"
      </button>
    </div>
  }
}

pub view PromiseButton(promise: Promise, family_name: Str, is_possible: Bool) {
  is_made = store.register.promises.has(promise)

  if is_made {
    if is_possible {
      <span class="badge success promised">"Promised"</span>
    } else {
      <span class="badge danger promised">"Promise broken"</span>
    }
  }
  if is_made or is_possible {
    <button
      class="small"
      aria-label={
        if is_made { "Withdraw the promise of {family_name}" } else { "Promise {family_name}" }
      }
      on.click={
        if is_made {
          withdraw(promise)
        } else {
          store.request("Promise {family_name}", [:promise(promise)])
        }
      }
    >
      if is_made { "Withdraw" } else { "Promise it" }
    </button>
  }
}

fn withdraw(promise: Promise) {
  store.request("Withdraw the promise", [:withdraw_promise(promise)])
}
