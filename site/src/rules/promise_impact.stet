// What a change would do to the foundry's promises, for showing before it's made.
import ./answers { why_lacking }
import ./enquiry_answers { enquiry_reasons }
import ./needs { Needs, needs_of }
import ./promises { Audit, Named, is_newly_broken, is_taken, named, taken_promises }
import ./register { Promise, Register }
import ./style { Style }
import ./wording { and_list, spelled_out }

// Past this many broken promises, just their names are given, so that all of them stay in view.
const most_explained = 5

// `taken` has those that would go with their family or their enquiry.
pub data PromiseImpact {
  broken: List<Named> = [],
  why: Map<Promise, Text> = Map(),
  taken: List<Named> = [],
}

pub fn PromiseImpact.is_empty(self) -> Bool { @broken.is_empty() and @taken.is_empty() }

pub fn promise_impact(before: Audit, after: Register) -> PromiseImpact {
  claim every promise: Promise {
    result.broken.any(it => it.promise == promise)
      == is_newly_broken(before.register, after, promise)
  }

  claim every promise: Promise {
    result.taken.any(it => it.promise == promise) == is_taken(before.register, after, promise)
  }

  broken = named(after, before.newly_broken(after))
  explained = if broken.size <= most_explained { broken[..] } else { broken[..0] }
  PromiseImpact {
    broken,
    why: Map.of(explained, it => (it.promise, why_broken(after, it.promise))),
    taken: named(before.register, taken_promises(before.register, after)),
  }
}

// Styles that fall short for the same reason are named together.
fn why_broken(register: Register, promise: Promise) -> Text {
  family = register.family(promise.family) else panic("a broken promise names its family")
  enquiry = register.enquiry(promise.enquiry) else panic("a broken promise names its enquiry")
  needs = needs_of(register, enquiry)
  var styles_by_reason = Map<Text, List<Text>>()
  for style in family.styles {
    if style.is_included and not needs.are_met_in(style) {
      styles_by_reason.get_or_insert(first_obstacle(style, needs), []).push(style.name)
    }
  }

  if styles_by_reason.is_empty() { return "No style is included." }
  styles_by_reason.map((reason, names) => "{and_list(names)}: {reason}").join(" ")
}

// Thirty languages may all lack the same letter, so it's named just once.
fn first_obstacle(style: Style, needs: Needs) -> Text {
  lacking = needs.every_letter().filter(letter => not style.can_set(letter)).into_list()
  if lacking.is_empty() { return enquiry_reasons(style, needs, :staff).join(" ") }
  why_lacking(style, lacking, letters => spelled_out(letters))
}
