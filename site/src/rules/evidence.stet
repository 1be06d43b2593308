// What would hurt the foundry: it tells a customer of work that nobody did.
// These claims are about any list of changes, and don't depend on how effects.stet words each one,
// so they still object if that file and the code are changed together.
import time
import ./additions { is_listed }
import ./changes { Change, FamilyChange, StyleChange, applied }
import ./effects {
  family_follows, family_refuses, leads_to, register_follows, register_refuses, style_follows,
  style_refuses,
}
import ./family { Family, FamilyId }
import ./language { LanguageId }
import ./letters { Letter }
import ./register { Register }
import ./style { Style, StyleId }

// Something on record about one style that a customer may be told. It's `unopposed` if no rejection
// of that day or later stands against it, and `turned_down` if a reader rejected this very style.
pub type Finding =
  | positioned(Letter)
  | approved(LanguageId, Letter)
  | approved_as_drawn(LanguageId, Letter)
  | unopposed(LanguageId, time.Date)
  | turned_down(LanguageId, time.Date)

pub data Evidence { family: FamilyId, style: StyleId, finding: Finding }

// Positioning, approvals and a style's own rejections come only from the changes that record them,
// for that very letter, style and family. So no approval covers a drawn letter that arrived after
// it. A rejection goes only by being removed, or by an approval of its day or later.
pub proof fn evidence_is_never_invented(before: Register, changes: [Change], evidence: Evidence) {
  claim if applied(before, changes) returns after {
    if is_in_register(after, evidence) {
      is_in_register(before, evidence) or any change in changes { records(change, evidence) }
    }
  }

  if applied(before, changes) returns after {
    changes_invent_nothing(before, changes, after, evidence)
  }
}

// An approval stands only while the letter that was read is there. Nobody records whether that was
// the drawn one or the positioned one, so no change can take either away and keep the approval.
pub proof fn an_approval_never_outlives_what_was_read(
  before: Style,
  change: StyleChange,
  after: Style,
  id: LanguageId,
  letter: Letter,
) {
  require style_follows(before, change, after) and is_in_style(after, :approved(id, letter))
  claim if before.characters.has(letter) { after.characters.has(letter) }
  claim if before.positioned.has(letter) { after.positioned.has(letter) }
}

spec fn is_in_register(register: Register, evidence: Evidence) -> Bool {
  any family in register.families {
    family.id == evidence.family and is_in_family(family, evidence)
  }
}

spec fn is_in_family(family: Family, evidence: Evidence) -> Bool {
  any style in family.styles {
    style.id == evidence.style and is_in_style(style, evidence.finding)
  }
}

spec fn is_in_style(style: Style, finding: Finding) -> Bool {
  match finding {
    :positioned(letter) => style.positioned.has(letter)
    :approved(id, letter) => is_approved_in(style, id, letter)
    :approved_as_drawn(id, letter) =>
      is_approved_in(style, id, letter) and style.characters.has(letter)
    :unopposed(id, day) => if style.checks.get(id) is some(check) {
      check.report.is_approved or check.report.date < day
    } else {
      true
    }
    :turned_down(id, day) => style.checks.get(id) is some(check)
      and not check.report.is_approved
      and not check.is_inherited
      and check.report.date == day
  }
}

spec fn is_approved_in(style: Style, id: LanguageId, letter: Letter) -> Bool {
  style.checks.get(id) is some(check) and check.report.is_approved and check.seen.has(letter)
}

// A family or a style that's added brings what it has with it, as an edition does.
spec fn records(change: Change, evidence: Evidence) -> Bool {
  match change {
    :add_family(family) => family.id == evidence.family and is_in_family(family, evidence)
    :remove_language(removed) => evidence.finding is :unopposed(id, _) and id == removed
    :in_family(id, inner) => id == evidence.family and records_in_family(inner, evidence)
    else => false
  }
}

spec fn records_in_family(change: FamilyChange, evidence: Evidence) -> Bool {
  match change {
    :add_style(style) => style.id == evidence.style and is_in_style(style, evidence.finding)
    // A duplicate brings no positioning, and no reading of its own, whatever its source has.
    :duplicate_style(_, duplicate) =>
      duplicate.id == evidence.style and evidence.finding is :unopposed(_, _)
    :make_additions(additions) => evidence.finding is :positioned(letter)
      and is_listed(additions, :position, evidence.style, letter)
    :in_style(id, inner) => id == evidence.style and records_in_style(inner, evidence.finding)
    else => false
  }
}

spec fn records_in_style(change: StyleChange, finding: Finding) -> Bool {
  match (change, finding) {
    (:position(done), :positioned(letter)) => done == letter
    (:record_check(language, report), :approved(id, letter) | :approved_as_drawn(id, letter)) =>
      report.is_approved and language.id == id and language.letters.has(letter)
    (:record_check(language, report), :unopposed(id, day)) =>
      report.is_approved and language.id == id and report.date >= day
    (:record_check(language, report), :turned_down(id, day)) =>
      not report.is_approved and language.id == id and report.date == day
    (:remove_check(removed), :unopposed(id, _)) => removed == id
    else => false
  }
}

proof fn changes_invent_nothing(
  before: Register,
  changes: [Change],
  after: Register,
  evidence: Evidence,
) {
  require leads_to(before, changes, after)
  claim if is_in_register(after, evidence) {
    is_in_register(before, evidence) or any change in changes { records(change, evidence) }
  }

  last = changes.last() else return
  earlier = changes[..changes.size - 1]

  // Without this step the search is long.
  prove (any change in changes { records(change, evidence) })
    == (records(last, evidence) or any change in earlier { records(change, evidence) })
  prove every middle: Register {
    if leads_to(before, earlier, middle)
        and not register_refuses(middle, last)
        and register_follows(middle, last, after)
        and is_in_register(after, evidence) {
      is_in_register(before, evidence) or any change in changes { records(change, evidence) }
    }
  } by {
    changes_invent_nothing(before, earlier, middle, evidence)
    a_change_invents_nothing(middle, last, after, evidence)
  }
}

proof fn a_change_invents_nothing(
  before: Register,
  change: Change,
  after: Register,
  evidence: Evidence,
) {
  require not register_refuses(before, change) and register_follows(before, change, after)
  require is_in_register(after, evidence)
  claim is_in_register(before, evidence) or records(change, evidence)

  if change is :in_family(id, inner) {
    prove every at, family in after.families {
      if family.id == evidence.family and is_in_family(family, evidence) {
        before.families[at].id == family.id
          and (is_in_family(before.families[at], evidence) or records(change, evidence))
      }
    } by {
      if before.families.find_where(it => it.id == id) == at {
        a_family_invents_nothing(before.families[at], inner, family, evidence)
      }
    }
  }
}

proof fn a_family_invents_nothing(
  before: Family,
  change: FamilyChange,
  after: Family,
  evidence: Evidence,
) {
  require not family_refuses(before, change) and family_follows(before, change, after)
  require is_in_family(after, evidence)
  claim is_in_family(before, evidence) or records_in_family(change, evidence)

  if change is :in_style(id, inner) {
    prove every at, style in after.styles {
      if style.id == evidence.style and is_in_style(style, evidence.finding) {
        before.styles[at].id == style.id
          and (is_in_style(before.styles[at], evidence.finding)
            or records_in_family(change, evidence))
      }
    } by {
      if before.styles.find_where(it => it.id == id) == at {
        a_style_invents_nothing(before.styles[at], inner, style, evidence.finding)
      }
    }
  }
}

proof fn a_style_invents_nothing(
  before: Style,
  change: StyleChange,
  after: Style,
  finding: Finding,
) {
  require not style_refuses(before, change) and style_follows(before, change, after)
  require is_in_style(after, finding)
  claim is_in_style(before, finding) or records_in_style(change, finding)
}
