// Whether the foundry's promises still hold.
import ./answers { and_list }
import ./needs { needs_of, will_do }
import ./register { Promise, Register }

// The family's answer to the enquiry is yes.
pub spec fn holds(register: Register, promise: Promise) -> Bool {
  register.family(promise.family) is some(family)
    and register.enquiry(promise.enquiry) is some(enquiry)
    and will_do(family, register.languages, enquiry)
}

pub fn can_keep(register: Register, promise: Promise) -> Bool {
  claim result == holds(register, promise)

  register.family(promise.family) is some(family)
    and register.enquiry(promise.enquiry) is some(enquiry)
    and needs_of(register, enquiry).are_met_by(family)
}

pub spec fn is_broken(register: Register, promise: Promise) -> Bool {
  register.promises.has(promise) and register.knows_parties(promise) and not holds(register, promise)
}

pub fn broken_promises(register: Register) -> Set<Promise> {
  claim every promise: Promise { result.has(promise) == is_broken(register, promise) }

  register.promises.filter(it => register.knows_parties(it) and not can_keep(register, it))
}

pub fn newly_broken(before: Register, after: Register) -> Set<Promise> {
  claim every promise: Promise {
    result.has(promise) == (is_broken(after, promise) and not is_broken(before, promise))
  }

  broken_promises(after).filter(
    it => not before.promises.has(it) or not before.knows_parties(it) or can_keep(before, it)
  )
}

// The promise has gone with its family or its enquiry.
pub spec fn is_taken(before: Register, after: Register, promise: Promise) -> Bool {
  before.promises.has(promise) and before.knows_parties(promise) and not after.knows_parties(promise)
}

pub fn taken_promises(before: Register, after: Register) -> Set<Promise> {
  claim every promise: Promise { result.has(promise) == is_taken(before, after, promise) }

  before.promises.filter(it => before.knows_parties(it) and not after.knows_parties(it))
}

// A promise, with the names of its family and its enquiry.
pub data Named { key promise: Promise, family: Text, enquiry: Text }

pub fn named(register: Register, promises: Set<Promise>) -> List<Named> {
  claim every promise: Promise {
    result.any(it => it.promise == promise) == (promises.has(promise) and register.knows_parties(promise))
  }

  promises.filter_map(promise => Named {
    promise,
    family: (try register.family(promise.family)).name,
    enquiry: (try register.enquiry(promise.enquiry)).name,
  })
}

// Adds the promises that a deletion would take to what its question says.
pub fn with_promises_named(detail: Str, register: Register, promises: Set<Promise>) -> Text {
  names = named(register, promises).map(it => "{it.family} to {it.enquiry}")
  if names.is_empty() { return detail }
  "This ends {names.size.with_noun("promise", "promises")}: {and_list(names)}. {detail}".trim()
}
