// The quick way to find the promises that a change breaks (see stakes.stet). It's proved to agree
// with the rule, which is `is_broken` in promises.stet.
import ./enquiry { Enquiry }
import ./family { Family, FamilyId, is_met_by }
import ./language { Language }
import ./needs { needs_of, style_will_do, will_do }
import ./promises { broken_among, can_keep, is_broken, is_newly_broken }
import ./register { Promise, Register }
import ./stakes { are_edited, are_fresh, edited_languages, styles_unlike }
import ./style { Style }

// A register with its broken promises, which take too long to find at every keystroke.
pub type Audit { pub readonly register: Register, pub readonly broken: Set<Promise> }
  claim every promise: Promise { @broken.has(promise) == is_broken(@register, promise) }

pub fn Audit.new(register: Register) -> Audit {
  claim identical(result.register, register)

  Audit { register, broken: broken_among(register, register.promises) }
}

pub fn Audit.newly_broken(self, after: Register) -> Set<Promise> {
  claim every promise: Promise {
    result.has(promise) == is_newly_broken(@register, after, promise)
  }

  broken_afresh(@register, after).difference(@broken)
}

// The same, for a register that hasn't been audited.
pub fn newly_broken(before: Register, after: Register) -> Set<Promise> {
  claim every promise: Promise {
    result.has(promise) == is_newly_broken(before, after, promise)
  }

  found = broken_afresh(before, after)
  found.difference(broken_among(before, found))
}

// The promises that are broken by something that has changed. Some may have been broken already.
fn broken_afresh(before: Register, after: Register) -> Set<Promise> {
  claim every promise: Promise {
    is_broken(before, promise) or result.has(promise) == is_broken(after, promise)
  }

  edited = edited_languages(before, after)
  var broken = Set<Promise>()
  promised = Set.of(after.promises.map(it => it.family))
  for id in promised {
    invariant every it: Promise {
      is_broken(before, it)
        or broken.has(it)
          == (promised.has(it.family) and not _rest.has(it.family) and is_broken(after, it))
    }

    broken.add_all(broken_afresh_in(before, after, edited, id))
  }

  broken
}

fn broken_afresh_in(
  before: Register,
  after: Register,
  edited: [Language],
  id: FamilyId,
) -> Set<Promise> {
  proved require are_edited(before, after, edited)
  claim every promise: Promise {
    is_broken(before, promise)
      or result.has(promise) == (promise.family == id and is_broken(after, promise))
  }

  made = after.promises.filter(it => it.family == id)
  family = after.family(id) else return Set()
  earlier = before.family(id) else return broken_among(after, made)
  fresh = styles_unlike(family, earlier)
  var broken = Set<Promise>()
  for promise in made {
    invariant every it: Promise {
      is_broken(before, it)
        or broken.has(it) == (made.has(it) and not _rest.has(it) and is_broken(after, it))
    }

    enquiry = after.enquiry(promise.enquiry) else continue
    is_as_before = before.promises.has(promise)
      and before.enquiry(promise.enquiry) is some(was)
      and was == enquiry
    is_kept = if is_as_before {
      still_does(family, fresh, after, edited, enquiry)
    } else {
      can_keep(after, promise)
    }

    proof only_changes_matter(before, after, edited, earlier, family, fresh, enquiry)
    if not is_kept { broken.add(promise) }
  }

  broken
}

fn still_does(
  family: Family,
  fresh: [Style],
  after: Register,
  edited: [Language],
  enquiry: Enquiry,
) -> Bool {
  claim result == passes_changes(family, fresh, after.languages, edited, enquiry)

  if not family.styles.any(it => it.is_included) { return false }
  if edited.any(it => enquiry.languages.has(it.id) and not family.supports(it)) { return false }
  if fresh.is_empty() { return true }
  needs = needs_of(after, enquiry)
  fresh.all(style => needs.are_met_in(style))
}

spec fn passes_changes(
  family: Family,
  fresh: [Style],
  languages: [Language],
  edited: [Language],
  enquiry: Enquiry,
) -> Bool {
  opaque

  (any style in family.styles { style.is_included })
    and (every it in edited { not enquiry.languages.has(it.id) or is_met_by(family, it) })
    and every style in fresh { style_will_do(style, languages, enquiry) }
}

// A family that met an enquiry can fail it only on an edited language, or in a style that differs.
proof fn only_changes_matter(
  before: Register,
  after: Register,
  edited: [Language],
  earlier: Family,
  family: Family,
  fresh: [Style],
  enquiry: Enquiry,
) {
  require are_edited(before, after, edited) and are_fresh(earlier, family, fresh)
  claim if will_do(earlier, before.languages, enquiry) {
    will_do(family, after.languages, enquiry)
      == passes_changes(family, fresh, after.languages, edited, enquiry)
  }
}
