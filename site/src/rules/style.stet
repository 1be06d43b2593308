// One style of a family, such as its italic: the characters that it has, the accents that have been
// positioned in it, and what native readers have said about it.
import json { Json }
import time
import ./language { Language, LanguageId }
import ./letters { Character, Letter, Parts, combinations }

pub type StyleId = Text

pub data Report { reader: Text, date: time.Date, is_approved: Bool, note: Text = "" }

// A reader's report covers the letters that they were shown, and no others. It's inherited if it
// was about a style that this one was duplicated from.
pub data Check { report: Report, seen: Set<Letter>, is_inherited: Bool = false }

pub type Style {
  pub readonly key id: StyleId,
  pub name: Text,
  // A style that isn't included, such as one that's still being drawn, doesn't count for its
  // family.
  pub is_included: Bool,
  pub readonly characters: Set<Character>,
  pub readonly positioned: Map<Letter, Parts>,
  pub readonly checks: Map<LanguageId, Check>,
}
  // Positioning is only ever on record for parts that spell the letter, and that the style has.
  claim every letter, parts in @positioned { combinations(letter).has(parts) }
  claim every _, parts in @positioned {
    every part in parts { @characters.has(part) }
  }
  // A check only ever covers letters that the style can set.
  claim every _, check in @checks {
    every letter in check.seen { @characters.has(letter) or @positioned.has(letter) }
  }

pub Style is Json

pub fn Style.new(id: Str, name: Str, take characters: Set<Character>) -> Style {
  claim result.id == id and result.name == name and result.is_included
  claim identical(result.characters, old characters)
  claim result.positioned.is_empty() and result.checks.is_empty()

  Style { id, name, is_included: true, characters, positioned: Map(), checks: Map() }
}

// What a duplicate doesn't get from its source.
pub data Duplicate { id: StyleId, name: Text, is_included: Bool }

// A duplicate is a new drawing, which nobody has positioned or approved. It inherits the
// rejections, as it would otherwise support a language that its source was turned down for.
pub fn Style.duplicated(self, duplicate: Duplicate) -> Style {
  claim is_duplicate_of(self, duplicate, result)

  var checks = Map<LanguageId, Check>()
  for id, check in @checks {
    if not check.report.is_approved {
      checks[id] = Check { report: check.report, seen: Set(), is_inherited: true }
    }
  }

  Duplicate { id, name, is_included } = duplicate
  Style { id, name, is_included, characters: @characters, positioned: Map(), checks }
}

// It has the source's characters, inherits its rejections, and nothing else is on record for it.
pub spec fn is_duplicate_of(source: Style, duplicate: Duplicate, made: Style) -> Bool {
  has_just_the_rejections = every id: LanguageId {
    if source.checks.get(id) is some(earlier) and not earlier.report.is_approved {
      made.checks.get(id) is some(check)
        and check.report == earlier.report
        and check.seen.is_empty()
        and check.is_inherited
    } else {
      not made.checks.has(id)
    }
  }

  duplicate == Duplicate { id: made.id, name: made.name, is_included: made.is_included }
    and identical(made.characters, source.characters)
    and made.positioned.is_empty()
    and has_just_the_rejections
}

pub fn Style.can_set(self, letter: Str) -> Bool {
  @characters.has(letter) or @positioned.has(letter)
}

pub fn Style.covers(self, language: Language) -> Bool {
  claim result == has_letters_of(self, language)

  language.letters.all(letter => @can_set(letter))
}

pub fn Style.lacking(self, language: Language) -> List<Letter> {
  claim result == language.letters.filter(it => not @characters.has(it) and not @positioned.has(it))

  language.letters.filter(letter => not @can_set(letter))
}

// Why a style can't set a letter. One that's only unpositioned has all of its parts there.
pub type Lack = missing | unpositioned

// Returns none if the style can set the letter.
pub fn Style.lack_of(self, letter: Str) -> Lack? {
  claim (result is none) == (@characters.has(letter) or @positioned.has(letter))
  claim if result is some(lack) { (lack == :unpositioned) == has_parts_of(self, letter) }

  if @can_set(letter) { return none }
  if @parts_for(letter) is none { Lack.missing } else { Lack.unpositioned }
}

pub table Review | label: Str {
  unchecked      | "Not checked"
  approved       | "Approved"
  rejected       | "Turned down"
  outdated       | "Out of date"
}

pub fn Style.review(self, language: Language) -> Review {
  claim (result == :approved) == is_approved_for(self, language)
  claim (result == :rejected) == is_rejected_for(self, language)

  check = @checks.get(language.id) else return :unchecked
  if not check.report.is_approved { return :rejected }
  if language.letters.all(letter => check.seen.has(letter)) { :approved } else { :outdated }
}

pub fn Style.supports(self, language: Language) -> Bool {
  claim result == meets(self, language)

  @covers(language) and match @review(language) {
    :approved => true
    :rejected => false
    :unchecked | :outdated => not language.needs_reader
  }
}

// The brief's rules for one style, written out apart from the code that applies them.
pub spec fn meets(style: Style, language: Language) -> Bool {
  has_letters_of(style, language)
    and not is_rejected_for(style, language)
    and (is_approved_for(style, language) or not language.needs_reader)
}

pub spec fn is_approved_for(style: Style, language: Language) -> Bool {
  style.checks.get(language.id) is some(check)
    and check.report.is_approved
    and every letter in language.letters { check.seen.has(letter) }
}

pub spec fn is_rejected_for(style: Style, language: Language) -> Bool {
  style.checks.get(language.id) is some(check) and not check.report.is_approved
}

pub spec fn has_letters_of(style: Style, language: Language) -> Bool {
  every letter in language.letters { style.characters.has(letter) or style.positioned.has(letter) }
}

pub spec fn has_parts_of(style: Style, letter: Str) -> Bool {
  any parts in combinations(letter) {
    every part in parts { style.characters.has(part) }
  }
}

// Positioning stays on record exactly where all of its parts remain, and none is added.
pub spec fn positioning_carries_over(before: Style, after: Style) -> Bool {
  is_nothing_new = every letter, parts in after.positioned {
    before.positioned.get(letter) == parts
  }

  is_nothing_new and every letter, parts in before.positioned {
    after.positioned.has(letter) == every part in parts { after.characters.has(part) }
  }
}

// Every report stays on record, and none is added. It goes on covering exactly those of its letters
// that have lost neither their character nor their positioning, as the reader may have seen either,
// and haven't gained a character, which the reader can't have seen.
pub spec fn checks_carry_over(before: Style, after: Style) -> Bool {
  is_nothing_new = every id, _ in after.checks { before.checks.has(id) }
  is_nothing_new and every id, earlier in before.checks {
    after.checks.get(id) is some(check)
      and check.report == earlier.report
      and check.is_inherited == earlier.is_inherited
      and every letter: Letter {
        is_kept = after.characters.has(letter) == before.characters.has(letter)
          and (after.positioned.has(letter) or not before.positioned.has(letter))
        check.seen.has(letter) == (earlier.seen.has(letter) and is_kept)
      }
  }
}

// All that differs is that these characters have gone, with whatever rested on them.
pub spec fn is_without(before: Style, removed: Set<Character>, after: Style) -> Bool {
  has_the_rest = every character: Character {
    after.characters.has(character)
      == (before.characters.has(character) and not removed.has(character))
  }

  (after.id == before.id and after.name == before.name and after.is_included == before.is_included)
    and has_the_rest
    and positioning_carries_over(before, after)
    and checks_carry_over(before, after)
}

// The parts that the style could build a letter from, if it has them all.
pub fn Style.parts_for(self, letter: Str) -> Parts? {
  claim (result is not none) == has_parts_of(self, letter)

  combinations(letter).first_where(parts => parts.all(part => @characters.has(part)))
}

// Customers get a drawn letter in place of a positioned one, so a reader has to see it again.
pub fn Style.add(edit self, added: Set<Character>) {
  claim every character: Character {
    @characters.has(character) == ((old @characters).has(character) or added.has(character))
  }

  // New characters are never taken for positioning, or for a reader's check.
  claim identical(self, Style { ..old self, characters: @characters, checks: @checks })
  claim checks_carry_over(old self, self)

  if added.any(it => @positioned.has(it) and not @characters.has(it)) {
    @checks = still_covered(self, @characters.union(added), @positioned)
  }

  @characters.add_all(added)
}

// The style has gained the character for one of the language's letters that it had only by
// positioning.
pub spec fn is_newly_drawn(before: Style, after: Style, language: Language) -> Bool {
  any letter in language.letters {
    before.positioned.has(letter)
      and not before.characters.has(letter)
      and after.characters.has(letter)
  }
}

// Whatever was recorded about a deleted character goes with it. One that's put back may have been
// redrawn, so its accents have to be positioned, and its letters checked, again.
pub fn Style.remove(edit self, removed: Set<Character>) {
  claim is_without(old self, removed, self)

  // Deleting can't win a language.
  claim every language: Language {
    if meets(self, language) { meets(old self, language) }
  }

  before = copy self
  @characters.remove_all(removed)
  @positioned.retain((_, parts) => not parts.any(part => removed.has(part)))
  @checks = still_covered(before, @characters, @positioned)
}

// Records a letter's accents as positioned. Returns false if the style doesn't have its parts.
pub fn Style.position(edit self, letter: Letter) -> ignorable Bool {
  claim result == @positioned.has(letter)
  claim result == ((old @positioned).has(letter) or has_parts_of(old self, letter))
  claim every other, parts in old @positioned { @positioned.get(other) == parts }
  claim every other, _ in @positioned { other == letter or (old @positioned).has(other) }
  claim identical(self, Style { ..old self, positioned: @positioned })

  if @positioned.has(letter) { return true }
  @positioned[letter] = @parts_for(letter) else return false
  true
}

pub fn Style.unposition(edit self, letter: Str) {
  claim not @positioned.has(letter)
  claim every other: Letter {
    other == letter or @positioned.get(other) == (old @positioned).get(other)
  }

  claim checks_carry_over(old self, self)
  claim identical(self, Style { ..old self, positioned: @positioned, checks: @checks })

  before = copy self
  @positioned.swap_remove(letter)
  @checks = still_covered(before, @characters, @positioned)
}

// The date of the check on record, if the report is older than that.
pub fn Style.checked_since(self, language_id: Str, report: Report) -> time.Date? {
  claim (result is not none) == has_later_check(self, language_id, report)

  date = (try @checks.get(language_id)).report.date
  if report.date < date { date } else { none }
}

pub spec fn has_later_check(style: Style, language_id: Str, report: Report) -> Bool {
  style.checks.get(language_id) is some(check) and check.report.date > report.date
}

// Returns false if the style can't set the language yet, since there's nothing to show a reader, or
// if it has been checked since the report's date.
pub fn Style.record_check(edit self, language: Language, report: Report) -> ignorable Bool {
  claim result
    == (has_letters_of(old self, language) and not has_later_check(old self, language.id, report))
  claim if result { has_check_of(self, language, report) }
  claim keeps_other_checks(old self, language.id, self)
  claim if result { meets(self, language) == report.is_approved }
  claim if not result { identical(self, old self) }

  if not @covers(language) or @checked_since(language.id, report) is not none { return false }
  @checks[language.id] = Check { report, seen: Set.of(language.letters) }
  true
}

pub fn Style.remove_check(edit self, language_id: Str) {
  claim not @checks.has(language_id)
  claim keeps_other_checks(old self, language_id, self)

  @checks.swap_remove(language_id)
}

// The report is on record as the style's own, as it was given, for the language's letters and no
// others.
pub spec fn has_check_of(style: Style, language: Language, report: Report) -> Bool {
  style.checks.get(language.id) is some(check)
    and check.report == report
    and not check.is_inherited
    and every letter: Letter { check.seen.has(letter) == language.letters.has(letter) }
}

// All that can differ is one language's check.
pub spec fn keeps_other_checks(before: Style, language_id: Str, after: Style) -> Bool {
  identical(after, Style { ..before, checks: after.checks }) and every other: LanguageId {
    other == language_id or identical(after.checks.get(other), before.checks.get(other))
  }
}

// A style's checks, without the letters whose forms change if it's left with just these.
fn still_covered(
  before: Style,
  characters: Set<Character>,
  positioned: Map<Letter, Parts>,
) -> Map<LanguageId, Check> {
  claim every id, _ in before.checks { result.has(id) }
  claim every id, check in result {
    before.checks.get(id) is some(earlier)
      and check.report == earlier.report
      and check.is_inherited == earlier.is_inherited
      and every letter: Letter {
        check.seen.has(letter)
          == (earlier.seen.has(letter) and keeps_its_forms(letter, before, characters, positioned))
      }
  }

  var kept = Map<LanguageId, Check>()
  for id, check in before.checks {
    seen = check.seen.filter(letter => keeps_its_forms(letter, before, characters, positioned))
    kept[id] = Check { ..check, seen }
  }

  kept
}

fn keeps_its_forms(
  letter: Str,
  before: Style,
  characters: Set<Character>,
  positioned: Map<Letter, Parts>,
) -> Bool {
  characters.has(letter) == before.characters.has(letter)
    and (positioned.has(letter) or not before.positioned.has(letter))
}
