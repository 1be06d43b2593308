// What a change would do to the foundry's promises, for showing before it's made.
import ./enquiry_answers { why_unmet }
import ./impact { most_explained }
import ./needs { needs_of }
import ./promise_names { NamedPromise, with_names }
import ./promise_stakes { Audit }
import ./promises { is_newly_broken, is_taken, taken_promises }
import ./register { Promise, Register }

// `taken` has those that would go with their family or their enquiry.
pub data PromiseImpact {
  broken: List<NamedPromise> = [],
  why: Map<Promise, Text> = Map(),
  taken: List<NamedPromise> = [],
}

pub fn PromiseImpact.is_empty(self) -> Bool { @broken.is_empty() and @taken.is_empty() }

pub fn promise_impact(before: Audit, after: Register) -> PromiseImpact {
  claim every promise: Promise {
    result.broken.any(it => it.promise == promise)
      == is_newly_broken(before.register, after, promise)
  }

  claim every promise: Promise {
    result.taken.any(it => it.promise == promise) == is_taken(before.register, after, promise)
  }

  broken = with_names(after, before.newly_broken(after))
  explained = if broken.size <= most_explained { broken[..] } else { broken[..0] }
  PromiseImpact {
    broken,
    why: Map.of(explained, it => (it.promise, why_broken(after, it.promise))),
    taken: with_names(before.register, taken_promises(before.register, after)),
  }
}

fn why_broken(register: Register, promise: Promise) -> Text {
  family = register.family(promise.family) else panic("a broken promise names its family")
  enquiry = register.enquiry(promise.enquiry) else panic("a broken promise names its enquiry")
  why_unmet(family, needs_of(register, enquiry))
}
