// What each change does, written apart from the code in changes.stet that does it. There's a rule
// for each field, whose `else` says that every other change leaves that field alone. So a new kind
// of change can touch nothing until it's named here.
import unicode
import ./additions { has_additions }
import ./changes { Change, FamilyChange, StyleChange }
import ./enquiry { Enquiry }
import ./family { Family }
import ./language { Language, LanguageId }
import ./letters { Character, Letter }
import ./promises { holds }
import ./prose { letters_in }
import ./register { Promise, Register }
import ./style {
  Style, checks_carry_over, has_check_of, has_later_check, has_letters_of, has_parts_of,
  is_duplicate_of, keeps_other_checks, positioning_carries_over,
}

// The changes were made one after another, and none was refused.
pub spec fn leads_to(before: Register, changes: [Change], after: Register) -> Bool {
  last = changes.last() else return identical(after, before)
  any middle: Register {
    leads_to(before, changes[..changes.size - 1], middle)
      and not register_refuses(middle, last)
      and register_follows(middle, last, after)
  }
}

pub spec fn register_follows(before: Register, change: Change, after: Register) -> Bool {
  opaque

  languages_follow(before.languages, change, after.languages)
    and families_follow(before.families, change, after.families)
    and enquiries_follow(before.enquiries, change, after.enquiries)
    and promises_follow(before.promises, change, after.promises)
}

spec fn promises_follow(before: Set<Promise>, change: Change, after: Set<Promise>) -> Bool {
  match change {
    :promise(made) => every it: Promise { after.has(it) == (before.has(it) or it == made) }
    :withdraw_promise(gone) => every it: Promise {
      after.has(it) == (before.has(it) and it != gone)
    }
    :remove_family(id) => every it: Promise {
      after.has(it) == (before.has(it) and it.family != id)
    }
    :remove_enquiry(id) => every it: Promise {
      after.has(it) == (before.has(it) and it.enquiry != id)
    }
    else => identical(after, before)
  }
}

spec fn enquiries_follow(before: [Enquiry], change: Change, after: [Enquiry]) -> Bool {
  match change {
    :save_enquiry(saved) => is_permutation(after, before.filter(it => it.id != saved.id) + [saved])
    :remove_enquiry(id) => identical(after, before.filter(it => it.id != id))
    else => identical(after, before)
  }
}

spec fn languages_follow(before: [Language], change: Change, after: [Language]) -> Bool {
  match change {
    :save_language(saved) => is_permutation(after, before.filter(it => it.id != saved.id) + [saved])
    :remove_language(id) => identical(after, before.filter(it => it.id != id))
    else => identical(after, before)
  }
}

spec fn families_follow(before: [Family], change: Change, after: [Family]) -> Bool {
  match change {
    :add_family(family) => identical(after, before + [family])
    :remove_family(id) => identical(after, before.filter(it => it.id != id))
    :remove_language(id) => after.size == before.size
      and every at, family in before { forgets_language(family, id, after[at]) }
    :in_family(id, inner) => after.size == before.size and every at, family in before {
      if before.find_where(it => it.id == id) == at {
        family_follows(family, inner, after[at])
      } else {
        identical(after[at], family)
      }
    }
    else => identical(after, before)
  }
}

// The family has lost its claim to the language, and its checks of it, and nothing else.
pub spec fn forgets_language(before: Family, id: LanguageId, after: Family) -> Bool {
  identical(after, Family { ..before, styles: after.styles, advertised: after.advertised })
    and claims_follow(before.advertised, :withdraw(id), after.advertised)
    and after.styles.size == before.styles.size
    and every at, style in before.styles {
      style_follows(style, :remove_check(id), after.styles[at])
    }
}

pub spec fn register_refuses(register: Register, change: Change) -> Bool {
  opaque

  match change {
    :save_language(saved) =>
      is_bad_name(saved.name, register.languages.filter(it => it.id != saved.id).map(it => it.name))
    :remove_language(id) => any enquiry in register.enquiries { enquiry.languages.has(id) }
    :save_enquiry(saved) => is_bad_name(
      saved.name,
      register.enquiries.filter(it => it.id != saved.id).map(it => it.name),
    )
      or (saved.languages.is_empty() and letters_in(saved.text).is_empty())
      or any id in saved.languages { not register.languages.any(it => it.id == id) }
    :promise(promise) => not holds(register, promise)
    :add_family(family) => is_bad_name(family.name, register.families.map(it => it.name))
    :in_family(id, inner) => {
      at = register.families.find_where(it => it.id == id) else return true
      others = register.families.filter(it => it.id != id).map(it => it.name)
      (inner is :rename(name) and is_bad_name(name, others))
        or (inner is :advertise(wanted) and not register.languages.any(it => it.id == wanted))
        or family_refuses(register.families[at], inner)
    }
    else => false
  }
}

pub spec fn style_follows(before: Style, change: StyleChange, after: Style) -> Bool {
  after.id == before.id
    and after.name == (if change is :rename(name) { name } else { before.name })
    and after.is_included == (if change is :include(is_on) { is_on } else { before.is_included })
    and characters_follow(before.characters, change, after.characters)
    and positioning_follows(before, change, after)
    and checks_follow(before, change, after)
}

spec fn characters_follow(
  before: Set<Character>,
  change: StyleChange,
  after: Set<Character>,
) -> Bool {
  match change {
    :add(added) => every it: Character { after.has(it) == (before.has(it) or added.has(it)) }
    :remove(gone) => every it: Character { after.has(it) == (before.has(it) and not gone.has(it)) }
    :replace(pasted) => every it: Character { after.has(it) == pasted.has(it) }
    else => identical(after, before)
  }
}

spec fn positioning_follows(before: Style, change: StyleChange, after: Style) -> Bool {
  match change {
    :position(letter) =>
      after.positioned.has(letter) and keeps_other_positioning(before, letter, after)
    :unposition(letter) =>
      not after.positioned.has(letter) and keeps_other_positioning(before, letter, after)
    :remove(_) | :replace(_) => positioning_carries_over(before, after)
    else => identical(after.positioned, before.positioned)
  }
}

spec fn keeps_other_positioning(before: Style, letter: Letter, after: Style) -> Bool {
  every other: Letter {
    other == letter or after.positioned.get(other) == before.positioned.get(other)
  }
}

spec fn checks_follow(before: Style, change: StyleChange, after: Style) -> Bool {
  match change {
    :record_check(language, report) =>
      has_check_of(after, language, report) and keeps_other_checks(before, language.id, after)
    :remove_check(id) => not after.checks.has(id) and keeps_other_checks(before, id, after)
    :add(_) | :remove(_) | :replace(_) | :unposition(_) => checks_carry_over(before, after)
    else => identical(after.checks, before.checks)
  }
}

pub spec fn style_refuses(style: Style, change: StyleChange) -> Bool {
  match change {
    :position(letter) => not has_parts_of(style, letter)
    :record_check(language, report) =>
      not has_letters_of(style, language) or has_later_check(style, language.id, report)
    else => false
  }
}

pub spec fn family_follows(before: Family, change: FamilyChange, after: Family) -> Bool {
  after.id == before.id
    and after.cut_from == before.cut_from
    and after.name == (if change is :rename(name) { name } else { before.name })
    and claims_follow(before.advertised, change, after.advertised)
    and styles_follow(before, change, after)
}

spec fn claims_follow(
  before: Set<LanguageId>,
  change: FamilyChange,
  after: Set<LanguageId>,
) -> Bool {
  match change {
    :advertise(id) => every it: LanguageId { after.has(it) == (before.has(it) or it == id) }
    :withdraw(id) => every it: LanguageId { after.has(it) == (before.has(it) and it != id) }
    else => identical(after, before)
  }
}

spec fn styles_follow(before: Family, change: FamilyChange, after: Family) -> Bool {
  match change {
    :add_style(style) => identical(after.styles, before.styles + [style])
    :duplicate_style(id, duplicate) => before.styles.find_where(it => it.id == id) is some(at)
      and after.styles.last() is some(made)
      and is_duplicate_of(before.styles[at], duplicate, made)
      and identical(after.styles, before.styles + [made])
    :remove_style(id) => identical(after.styles, before.styles.filter(it => it.id != id))
    :make_additions(additions) => has_additions(before, additions, after)
    :in_style(id, inner) => after.styles.size == before.styles.size
      and every at, style in before.styles {
        if before.styles.find_where(it => it.id == id) == at {
          style_follows(style, inner, after.styles[at])
        } else {
          identical(after.styles[at], style)
        }
      }
    else => identical(after.styles, before.styles)
  }
}

pub spec fn family_refuses(family: Family, change: FamilyChange) -> Bool {
  match change {
    :add_style(style) => is_bad_name(style.name, family.styles.map(it => it.name))
    :duplicate_style(id, duplicate) => not family.styles.any(it => it.id == id)
      or is_bad_name(duplicate.name, family.styles.map(it => it.name))
    :in_style(id, inner) => {
      at = family.styles.find_where(it => it.id == id) else return true
      others = family.styles.filter(it => it.id != id).map(it => it.name)
      (inner is :rename(name) and is_bad_name(name, others))
        or style_refuses(family.styles[at], inner)
    }
    else => false
  }
}

pub spec fn is_bad_name(name: Str, taken: [Text]) -> Bool {
  unicode.name_key(name).is_empty()
    or any other in taken { unicode.name_key(other) == unicode.name_key(name) }
}
