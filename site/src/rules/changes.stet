// Everything that staff can do to the register. A change is a plain value, so the page can try it
// on a copy, and show what it would break, before making it.
import time
import unicode
import ./additions { Addition, with_additions }
import ./claim_stakes { newly_failing }
import ./effects {
  family_follows, family_refuses, forgets_language, is_bad_name, leads_to, register_follows,
  register_refuses, style_follows, style_refuses,
}
import ./enquiry { Enquiry, EnquiryId }
import ./family { Family, FamilyId }
import ./language { Language, LanguageId }
import ./letters { Character, Letter, alphabetical }
import ./promise_stakes { newly_broken }
import ./promises { can_keep, holds, is_newly_broken, is_taken, taken_promises }
import ./register { Claim, Promise, Register, is_failing }
import ./style { Duplicate, Report, Style, StyleId }
import ./wording { and_list }

pub type Change =
  | save_language(Language)
  | remove_language(LanguageId)
  | add_family(Family)
  | remove_family(FamilyId)
  | in_family(FamilyId, FamilyChange)
  | save_enquiry(Enquiry)
  | remove_enquiry(EnquiryId)
  | promise(Promise)
  | withdraw_promise(Promise)

pub type FamilyChange =
  | rename(Text)
  | advertise(LanguageId)
  | withdraw(LanguageId)
  | add_style(Style)
  | duplicate_style(StyleId, Duplicate)
  | remove_style(StyleId)
  | make_additions(List<Addition>)
  | in_style(StyleId, StyleChange)

pub type StyleChange =
  | rename(Text)
  | include(Bool)
  | add(Set<Character>)
  | remove(Set<Character>)
  | replace(Set<Character>)
  | position(Letter)
  | unposition(Letter)
  | record_check(Language, Report)
  | remove_check(LanguageId)

pub type Refusal =
  | gone
  | no_name
  | name_taken(Text)
  | lacks_parts
  | lacks_letters
  | checked_since(Text, time.Date)
  | asks_nothing
  | listed_by(List<Text>)
  | cannot_promise
  | unshown_claim
  | unshown_promise

pub fn Refusal.message(self) -> Text {
  match self {
    :gone => "That's no longer in the register."
    :no_name => "Give it a name."
    :name_taken(name) => "There's already one called “{name}”."
    :lacks_parts => "The style needs the letter and its accents before they can be positioned."
    :lacks_letters => "The style needs all of the language's letters before a reader can check it."
    :checked_since(name, date) =>
      "{name} already has a check dated {date}, which an older report can't replace."
    :asks_nothing => "An enquiry needs at least one language, or one letter of text."
    :listed_by(names) => "That language can't be deleted while it's listed in {and_list(names)}."
    :cannot_promise => "A family can be promised only while its answer is “Yes.”"
    :unshown_claim =>
      "The register has just changed, and this would now break another claim. Nothing was saved."
    :unshown_promise =>
      "The register has just changed, and this would now cost another promise. Nothing was saved."
  }
}

pub fn in_style(family_id: Str, style_id: Str, take change: StyleChange) -> Change {
  :in_family(family_id, :in_style(style_id, change))
}

// Returns the register as it would be after all of the changes, or fails if any is refused.
pub fn applied(take register: Register, changes: [Change]) -> Register {
  claim if succeeds { leads_to(old register, changes, result) }
  claim if fails {
    any at, change in changes {
      any middle: Register {
        leads_to(old register, changes[..at], middle) and register_refuses(middle, change)
      }
    }
  }

  for at, change in changes {
    invariant leads_to(old register, changes[..at], register)

    apply(edit register, change)
  }

  register
}

// What's saved. Another tab may have changed the register since the preview that showed these
// claims and promises as failing or going.
pub fn applied_as_shown(
  register: Register,
  changes: [Change],
  shown: [Claim],
  shown_promises: Set<Promise>,
) -> Register {
  claim if succeeds { leads_to(register, changes, result) }
  claim if succeeds {
    every wanted: Claim {
      if is_failing(result, wanted) { is_failing(register, wanted) or shown.has(wanted) }
    }
  }

  claim if succeeds {
    every promise: Promise {
      if is_let_down(register, result, promise) { shown_promises.has(promise) }
    }
  }

  // What would hurt a customer: we keep our word on record, and nobody hears that it's now false.
  claim if succeeds {
    every promise in result.promises {
      if register.promises.has(promise) and holds(register, promise) {
        holds(result, promise) or shown_promises.has(promise)
      }
    }
  }

  // A change whose preview was right is never held up.
  claim if applied(register, changes) returns after {
    shows_claims = every wanted: Claim {
      if is_failing(after, wanted) { is_failing(register, wanted) or shown.has(wanted) }
    }

    shows_promises = every promise: Promise {
      if is_let_down(register, after, promise) { shown_promises.has(promise) }
    }

    succeeds == (shows_claims and shows_promises)
  }

  after = applied(register, changes)
  if newly_failing(register, after).any(it => not shown.has(it)) { fail Refusal.unshown_claim }
  if not shown_promises.has_all(
    newly_broken(register, after).union(taken_promises(register, after))
  ) {
    fail Refusal.unshown_promise
  }

  after
}

spec fn is_let_down(before: Register, after: Register, promise: Promise) -> Bool {
  is_newly_broken(before, after, promise) or is_taken(before, after, promise)
}

fn apply(edit register: Register, change: Change) {
  claim fails == register_refuses(old register, change)
  claim if succeeds { register_follows(old register, change, register) }

  match change {
    :save_language(language) => save_language(edit register, language)
    :remove_language(id) => remove_language(edit register, id)
    :add_family(family) => {
      check_name(family.name, register.families.map(it => it.name))
      register.families.push(family)
    }
    :remove_family(id) => {
      register.families.retain(it => it.id != id)
      register.promises.retain(it => it.family != id)
    }
    :in_family(id, family_change) => {
      at = register.families.find_where(it => it.id == id) else fail Refusal.gone
      if family_change is :rename(name) {
        check_name(name, register.families.filter(it => it.id != id).map(it => it.name))
      }

      if family_change is :advertise(language_id) and register.language(language_id) is none {
        fail Refusal.gone
      }

      change_family(edit register.families[at], family_change)
    }
    :save_enquiry(enquiry) => save_enquiry(edit register, enquiry)
    :remove_enquiry(id) => {
      register.enquiries.retain(it => it.id != id)
      register.promises.retain(it => it.enquiry != id)
    }
    :promise(promise) => {
      if not can_keep(register, promise) { fail Refusal.cannot_promise }
      register.promises.add(promise)
    }
    :withdraw_promise(promise) => register.promises.swap_remove(promise)
  }
}

fn save_language(edit register: Register, language: Language) {
  check_name(
    language.name,
    register.languages.filter(it => it.id != language.id).map(it => it.name),
  )
  register.languages.retain(it => it.id != language.id)
  register.languages.push(language)
  register.languages.sort_by(it => alphabetical(it.name))
}

fn remove_language(edit register: Register, id: LanguageId) {
  listing = register.enquiries.filter(it => it.languages.has(id))
  if not listing.is_empty() { fail Refusal.listed_by(listing.map(it => it.name)) }
  register.languages.retain(it => it.id != id)
  for edit family in register.families { forget_language(edit family, id) }
}

fn forget_language(edit family: Family, id: LanguageId) {
  claim forgets_language(old family, id, family)

  family.advertised.swap_remove(id)
  for edit style in family.styles { style.remove_check(id) }
}

fn save_enquiry(edit register: Register, enquiry: Enquiry) {
  claim fails == register_refuses(old register, :save_enquiry(enquiry))
  claim if succeeds {
    register_follows(old register, :save_enquiry(enquiry), register)
  }

  check_name(enquiry.name, register.enquiries.filter(it => it.id != enquiry.id).map(it => it.name))
  if enquiry.asks_nothing() { fail Refusal.asks_nothing }
  if enquiry.languages.any(id => register.language(id) is none) { fail Refusal.gone }
  register.enquiries.retain(it => it.id != enquiry.id)
  register.enquiries.push(enquiry)
  register.enquiries.sort_by(it => alphabetical(it.name))
}

fn change_family(edit family: Family, change: FamilyChange) {
  claim fails == family_refuses(old family, change)
  claim if succeeds { family_follows(old family, change, family) }

  match change {
    :rename(name) => family.name = name
    :advertise(id) => family.advertised.add(id)
    :withdraw(id) => family.advertised.swap_remove(id)
    :add_style(style) => {
      check_name(style.name, family.styles.map(it => it.name))
      family.styles.push(style)
    }
    :duplicate_style(id, duplicate) => {
      at = family.styles.find_where(it => it.id == id) else fail Refusal.gone
      check_name(duplicate.name, family.styles.map(it => it.name))
      family.styles.push(family.styles[at].duplicated(duplicate))
    }
    :remove_style(id) => family.styles.retain(it => it.id != id)
    :make_additions(additions) => family = with_additions(family, additions)
    :in_style(id, style_change) => {
      at = family.styles.find_where(it => it.id == id) else fail Refusal.gone
      if style_change is :rename(name) {
        check_name(name, family.styles.filter(it => it.id != id).map(it => it.name))
      }

      change_style(edit family.styles[at], style_change)
    }
  }
}

fn change_style(edit style: Style, change: StyleChange) {
  claim fails == style_refuses(old style, change)
  claim if succeeds { style_follows(old style, change, style) }

  match change {
    :rename(name) => style.name = name
    :include(is_included) => style.is_included = is_included
    :add(characters) => style.add(characters)
    :remove(characters) => style.remove(characters)
    :replace(characters) => {
      style.remove(style.characters.difference(characters))
      style.add(characters)
    }
    :position(letter) => if not style.position(letter) { fail Refusal.lacks_parts }
    :unposition(letter) => style.unposition(letter)
    :record_check(language, report) => if not style.record_check(language, report) {
      date = style.checked_since(language.id, report) else fail Refusal.lacks_letters
      fail Refusal.checked_since(style.name, date)
    }
    :remove_check(id) => style.remove_check(id)
  }
}

fn check_name(name: Str, taken: [Text]) {
  claim fails == is_bad_name(name, taken)

  key = unicode.name_key(name)
  if key.is_empty() { fail Refusal.no_name }
  if taken.first_where(it => unicode.name_key(it) == key) is some(other) {
    fail Refusal.name_taken(other)
  }
}
