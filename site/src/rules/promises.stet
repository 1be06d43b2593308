// When a promise holds, is broken, or goes with its family or its enquiry. promise_stakes.stet has
// the quick way to find those that a change breaks.
import ./needs { needs_of, will_do }
import ./register { Promise, Register }

// The family's answer to the enquiry is yes.
pub spec fn holds(register: Register, promise: Promise) -> Bool {
  register.family(promise.family) is some(family)
    and register.enquiry(promise.enquiry) is some(enquiry)
    and will_do(family, register.languages, enquiry)
}

pub fn can_keep(register: Register, promise: Promise) -> Bool {
  claim result == holds(register, promise)

  register.family(promise.family) is some(family)
    and register.enquiry(promise.enquiry) is some(enquiry)
    and needs_of(register, enquiry).are_met_by(family)
}

pub spec fn is_broken(register: Register, promise: Promise) -> Bool {
  register.promises.has(promise)
    and register.knows_parties(promise)
    and not holds(register, promise)
}

pub spec fn is_newly_broken(before: Register, after: Register, promise: Promise) -> Bool {
  is_broken(after, promise) and not is_broken(before, promise)
}

pub fn broken_among(register: Register, promises: Set<Promise>) -> Set<Promise> {
  claim every promise: Promise {
    result.has(promise) == (promises.has(promise) and is_broken(register, promise))
  }

  var broken = Set<Promise>()
  for promise in promises {
    invariant every it: Promise {
      broken.has(it) == (promises.has(it) and not _rest.has(it) and is_broken(register, it))
    }

    if has_broken(register, promise) { broken.add(promise) }
  }

  broken
}

fn has_broken(register: Register, promise: Promise) -> Bool {
  claim result == is_broken(register, promise)

  register.promises.has(promise)
    and register.knows_parties(promise)
    and not can_keep(register, promise)
}

// The promise has gone with its family or its enquiry.
pub spec fn is_taken(before: Register, after: Register, promise: Promise) -> Bool {
  before.promises.has(promise)
    and before.knows_parties(promise)
    and not after.knows_parties(promise)
}

pub fn taken_promises(before: Register, after: Register) -> Set<Promise> {
  claim every promise: Promise { result.has(promise) == is_taken(before, after, promise) }

  before.promises.filter(it => before.knows_parties(it) and not after.knows_parties(it))
}
