// Whether the foundry's promises still hold.
import ./answers { and_list }
import ./enquiry { Enquiry }
import ./family { FamilyId }
import ./language { Language }
import ./needs { needs_of, will_do }
import ./register { Promise, Register }
import ./stakes { edited_languages, styles_unlike }
import ./style { Style }

// The family's answer to the enquiry is yes.
pub spec fn holds(register: Register, promise: Promise) -> Bool {
  register.family(promise.family) is some(family)
    and register.enquiry(promise.enquiry) is some(enquiry)
    and will_do(family, register.languages, enquiry)
}

pub fn can_keep(register: Register, promise: Promise) -> Bool {
  claim result == holds(register, promise)

  register.family(promise.family) is some(family)
    and register.enquiry(promise.enquiry) is some(enquiry)
    and needs_of(register, enquiry).are_met_by(family)
}

pub spec fn is_broken(register: Register, promise: Promise) -> Bool {
  register.promises.has(promise)
    and register.knows_parties(promise)
    and not holds(register, promise)
}

// A register with its broken promises, which take too long to find at every keystroke.
pub type Audit { pub readonly register: Register, pub readonly broken: Set<Promise> }
  claim every promise: Promise { @broken.has(promise) == is_broken(@register, promise) }

pub fn Audit.new(register: Register) -> Audit {
  claim identical(result.register, register)

  Audit { register, broken: register.promises.filter(it => has_broken(register, it)) }
}

pub spec fn is_newly_broken(before: Register, after: Register, promise: Promise) -> Bool {
  is_broken(after, promise) and not is_broken(before, promise)
}

pub fn Audit.newly_broken(self, after: Register) -> Set<Promise> {
  claim every promise: Promise {
    result.has(promise) == is_newly_broken(@register, after, promise)
  }

  failing_afresh(@register, after).difference(@broken)
}

// The same, for a register that hasn't been audited.
pub fn newly_broken(before: Register, after: Register) -> Set<Promise> {
  claim every promise: Promise {
    result.has(promise) == is_newly_broken(before, after, promise)
  }

  failing_afresh(before, after).filter(it => not has_broken(before, it))
}

fn has_broken(register: Register, promise: Promise) -> Bool {
  claim result == is_broken(register, promise)

  register.promises.has(promise)
    and register.knows_parties(promise)
    and not can_keep(register, promise)
}

// The promises that fail on something that has changed. Some of them may have been broken already.
fn failing_afresh(before: Register, after: Register) -> Set<Promise> {
  claim every promise: Promise {
    is_broken(before, promise) or result.has(promise) == is_broken(after, promise)
  }

  edited = edited_languages(before, after)
  promised = Set.of(after.promises.map(it => it.family)).into_list()
  Set.of(promised.flat_map(id => failing_afresh_in(before, after, edited, id)))
}

// A promise that held, to an enquiry that's the same, can fail only on an edited language or a
// style that differs.
fn failing_afresh_in(
  before: Register,
  after: Register,
  edited: [Language],
  id: FamilyId,
) -> List<Promise> {
  proved require every language in after.languages {
    edited.has(language) or before.languages.has(language)
  }

  proved require every language in edited { after.languages.has(language) }
  claim every promise: Promise {
    is_broken(before, promise)
      or result.has(promise) == (promise.family == id and is_broken(after, promise))
  }

  made = after.promises.filter(it => it.family == id).into_list()
  family = after.family(id) else return []
  earlier = before.family(id) else return made.filter(it => has_broken(after, it))
  fresh = styles_unlike(family, earlier)
  made.filter(promise => {
    enquiry = after.enquiry(promise.enquiry) else return false
    if not before.promises.has(promise) or before.enquiry(promise.enquiry) != enquiry {
      return has_broken(after, promise)
    }

    not family.styles.any(it => it.is_included)
      or edited.any(it => enquiry.languages.has(it.id) and not family.supports(it))
      or not all_meet(fresh, after, enquiry)
  })
}

fn all_meet(styles: [Style], register: Register, enquiry: Enquiry) -> Bool {
  if styles.is_empty() { return true }
  needs = needs_of(register, enquiry)
  styles.all(style => needs.are_met_in(style))
}

// The promise has gone with its family or its enquiry.
pub spec fn is_taken(before: Register, after: Register, promise: Promise) -> Bool {
  before.promises.has(promise)
    and before.knows_parties(promise)
    and not after.knows_parties(promise)
}

pub fn taken_promises(before: Register, after: Register) -> Set<Promise> {
  claim every promise: Promise { result.has(promise) == is_taken(before, after, promise) }

  before.promises.filter(it => before.knows_parties(it) and not after.knows_parties(it))
}

// A promise, with the names of its family and its enquiry.
pub data Named { key promise: Promise, family: Text, enquiry: Text }

pub fn named(register: Register, promises: Set<Promise>) -> List<Named> {
  claim every promise: Promise {
    result.any(it => it.promise == promise)
      == (promises.has(promise) and register.knows_parties(promise))
  }

  promises.filter_map(promise => Named {
    promise,
    family: (try register.family(promise.family)).name,
    enquiry: (try register.enquiry(promise.enquiry)).name,
  })
}

// Adds the promises that a deletion would take to what its question says.
pub fn with_promises_named(detail: Str, register: Register, promises: Set<Promise>) -> Text {
  names = named(register, promises).map(it => "{it.family} to {it.enquiry}")
  if names.is_empty() { return detail }
  "This ends {names.size.with_noun("promise", "promises")}: {and_list(names)}. {detail}".trim()
}
