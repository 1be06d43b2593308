// Names promises by their families and enquiries, for the screens and their questions.
import ./register { Promise, Register }
import ./wording { and_list }

// A promise, with the names of its family and its enquiry.
pub data NamedPromise { key promise: Promise, family: Text, enquiry: Text }

pub fn with_names(register: Register, promises: Set<Promise>) -> List<NamedPromise> {
  claim every promise: Promise {
    result.any(it => it.promise == promise)
      == (promises.has(promise) and register.knows_parties(promise))
  }

  promises.filter_map(promise => NamedPromise {
    promise,
    family: (try register.family(promise.family)).name,
    enquiry: (try register.enquiry(promise.enquiry)).name,
  })
}

// Adds the promises that a deletion would take to what its question says.
pub fn with_promises_named(detail: Str, register: Register, promises: Set<Promise>) -> Text {
  names = with_names(register, promises).map(it => "{it.family} to {it.enquiry}")
  if names.is_empty() { return detail }
  "This ends {names.size.with_noun("promise", "promises")}: {and_list(names)}. {detail}".trim()
}
