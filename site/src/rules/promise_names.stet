// Names promises by their families and enquiries, for the screens and their questions.
import ./register { Promise, Register }
import ./wording { and_list }

// A promise, with the names of its family and its enquiry.
pub data Named { key promise: Promise, family: Text, enquiry: Text }

pub fn named(register: Register, promises: Set<Promise>) -> List<Named> {
  claim every promise: Promise {
    result.any(it => it.promise == promise)
      == (promises.has(promise) and register.knows_parties(promise))
  }

  promises.filter_map(promise => Named {
    promise,
    family: (try register.family(promise.family)).name,
    enquiry: (try register.enquiry(promise.enquiry)).name,
  })
}

// Adds the promises that a deletion would take to what its question says.
pub fn with_promises_named(detail: Str, register: Register, promises: Set<Promise>) -> Text {
  names = named(register, promises).map(it => "{it.family} to {it.enquiry}")
  if names.is_empty() { return detail }
  "This ends {names.size.with_noun("promise", "promises")}: {and_list(names)}. {detail}".trim()
}
