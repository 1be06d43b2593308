// One style of a family, such as its italic: the characters that it has, the accents that have been
// positioned in it, and what native readers have said about it.
import json { Json }
import time
import ./language { Language, LanguageId }
import ./letters { Character, Letter, Parts, combinations }

pub type StyleId = Text

pub data Report { reader: Text, date: time.Date, is_approved: Bool, note: Text = "" }

// A reader's report covers the letters that they were shown, and no others.
pub data Check { report: Report, seen: Set<Letter> }

pub type Style {
  pub readonly key id: StyleId,
  pub name: Text,
  // A style that isn't included, such as one that's still being drawn, doesn't count for its
  // family.
  pub is_included: Bool,
  pub readonly characters: Set<Character>,
  pub readonly positioned: Map<Letter, Parts>,
  pub readonly checks: Map<LanguageId, Check>,
}
  // Positioning is only ever on record for parts that spell the letter, and that the style has.
  claim every letter, parts in @positioned { combinations(letter).has(parts) }
  claim every _, parts in @positioned {
    every part in parts { @characters.has(part) }
  }
  // A check only ever covers letters that the style can set.
  claim every _, check in @checks {
    every letter in check.seen { @characters.has(letter) or @positioned.has(letter) }
  }

pub Style is Json

pub fn Style.new(id: Str, name: Str, take characters: Set<Character>) -> Style {
  Style { id, name, is_included: true, characters, positioned: Map(), checks: Map() }
}

pub fn Style.can_set(self, letter: Str) -> Bool {
  @characters.has(letter) or @positioned.has(letter)
}

pub fn Style.covers(self, language: Language) -> Bool {
  language.letters.all(letter => @can_set(letter))
}

pub fn Style.lacking(self, language: Language) -> List<Letter> {
  language.letters.filter(letter => not @can_set(letter))
}

pub table Review | label: Str {
  unchecked      | "Not checked"
  approved       | "Approved"
  rejected       | "Turned down"
  outdated       | "Out of date"
}

pub fn Style.review(self, language: Language) -> Review {
  check = @checks.get(language.id) else return :unchecked
  if not check.report.is_approved { return :rejected }
  if language.letters.all(letter => check.seen.has(letter)) { :approved } else { :outdated }
}

pub fn Style.supports(self, language: Language) -> Bool {
  claim result == meets(self, language)

  @covers(language) and (not language.needs_reader or @review(language) == :approved)
}

// The brief's rules for one style, written out apart from the code that applies them.
pub spec fn meets(style: Style, language: Language) -> Bool {
  has_letters = every letter in language.letters {
    style.characters.has(letter) or style.positioned.has(letter)
  }

  is_approved = style.checks.get(language.id) is some(check)
    and check.report.is_approved
    and every letter in language.letters { check.seen.has(letter) }

  has_letters and (is_approved or not language.needs_reader)
}

// The parts that the style could build a letter from, if it has them all.
pub fn Style.parts_for(self, letter: Str) -> Parts? {
  combinations(letter).first_where(parts => parts.all(part => @characters.has(part)))
}

pub fn Style.add(edit self, added: Set<Character>) {
  claim every character: Character {
    @characters.has(character) == ((old @characters).has(character) or added.has(character))
  }

  // New characters are never taken for positioning, or for a reader's check.
  claim identical(self, Style { ..old self, characters: @characters })

  @characters.add_all(added)
}

// Whatever was recorded about a deleted character goes with it. One that's put back may have been
// redrawn, so its accents have to be positioned, and its letters checked, again.
pub fn Style.remove(edit self, removed: Set<Character>) {
  claim every character: Character {
    @characters.has(character) == ((old @characters).has(character) and not removed.has(character))
  }

  claim every letter, _ in @positioned { (old @positioned).has(letter) }
  claim every letter, parts in old @positioned {
    @positioned.has(letter) == not parts.any(part => removed.has(part))
  }

  // Deleting can't win a language, and doesn't touch the style's name or whether it's included.
  claim every language: Language {
    if meets(self, language) { meets(old self, language) }
  }

  claim @id == old @id and @name == old @name and @is_included == old @is_included

  @characters.remove_all(removed)
  @positioned.retain((_, parts) => not parts.any(part => removed.has(part)))
  @checks = still_covered(@checks, @characters, @positioned)
}

// Records a letter's accents as positioned. Returns false if the style doesn't have its parts.
pub fn Style.position(edit self, letter: Letter) -> ignorable Bool {
  claim result == @positioned.has(letter)
  claim result == ((old @positioned).has(letter) or @parts_for(letter) is not none)
  claim every other: Letter {
    other == letter or @positioned.has(other) == (old @positioned).has(other)
  }

  claim identical(self, Style { ..old self, positioned: @positioned })

  if @positioned.has(letter) { return true }
  @positioned[letter] = @parts_for(letter) else return false
  true
}

pub fn Style.unposition(edit self, letter: Str) {
  claim not @positioned.has(letter)

  @positioned.swap_remove(letter)
  @checks = still_covered(@checks, @characters, @positioned)
}

// Returns false if the style can't set the language yet, since there's nothing to show a reader.
pub fn Style.record_check(edit self, language: Language, report: Report) -> ignorable Bool {
  claim result == old @covers(language)
  claim if result and language.needs_reader { meets(self, language) == report.is_approved }
  claim if not result { identical(self, old self) }

  if not @covers(language) { return false }
  @checks[language.id] = Check { report, seen: Set.of(language.letters) }
  true
}

pub fn Style.remove_check(edit self, language_id: Str) { @checks.swap_remove(language_id) }

// Takes out of each check the letters that can no longer be set.
fn still_covered(
  checks: Map<LanguageId, Check>,
  characters: Set<Character>,
  positioned: Map<Letter, Parts>,
) -> Map<LanguageId, Check> {
  claim every id, check in result {
    checks.get(id) is some(earlier)
      and check.report == earlier.report
      and every letter in check.seen {
        earlier.seen.has(letter) and (characters.has(letter) or positioned.has(letter))
      }
  }

  var kept = Map<LanguageId, Check>()
  for id, check in checks {
    seen = check.seen.filter(letter => characters.has(letter) or positioned.has(letter))
    kept[id] = Check { report: check.report, seen }
  }

  kept
}
