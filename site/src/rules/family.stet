// A family of styles, and where it stands with a language.
import ./effects { style_follows }
import ./language { Language, LanguageId }
import ./letters { Character }
import ./style { Lack, Style, has_letters_of, has_parts_of, is_newly_drawn, is_rejected_for, meets }

pub type FamilyId = Text

pub data Family {
  key id: FamilyId,
  name: Text,
  styles: List<Style> = [],
  // The languages that the foundry says the family supports, whether or not it does.
  advertised: Set<LanguageId> = Set(),
  // The name of the family that this one was cut from, if it's an edition.
  cut_from: Text? = none,
}

pub fn Family.included(self) -> List<Style> { @styles.filter(style => style.is_included) }

// Every character that at least one included style has.
pub fn Family.characters(self) -> Set<Character> {
  var all = Set<Character>()
  for style in @styles {
    if style.is_included { all.add_all(style.characters) }
  }

  all
}

// The characters that some included styles have, and others don't.
pub fn Family.partial_characters(self) -> Set<Character> {
  @characters()
    .filter(it => @styles.any(style => style.is_included and not style.characters.has(it)))
}

// A family with nothing in it supports nothing, although "every style" would be true of it.
pub spec fn is_met_by(family: Family, language: Language) -> Bool {
  (any style in family.styles { style.is_included }) and every style in family.styles {
    if style.is_included { meets(style, language) }
  }
}

pub fn Family.supports(self, language: Language) -> Bool {
  claim result == is_met_by(self, language)

  @styles.any(style => style.is_included)
    and @styles.all(style => not style.is_included or style.supports(language))
}

// Whether a reader has turned down any included style.
pub fn Family.is_turned_down(self, language: Language) -> Bool {
  claim result == any style in @styles { style.is_included and is_rejected_for(style, language) }

  @styles.any(style => style.is_included and style.review(language) == :rejected)
}

// The first thing that stands in the way of a language, in the order that the work is done.
pub table Standing  | label: Str {
  supported         | "Supported"
  needs_reader      | "Needs a reader"
  needs_positioning | "Needs positioning"
  needs_characters  | "Missing characters"
}

pub fn style_standing(style: Style, language: Language) -> Standing {
  claim (result == :supported) == meets(style, language)
  claim (result == :needs_reader)
    == (has_letters_of(style, language) and not meets(style, language))
  claim (result == :needs_characters) == any letter in language.letters {
    not (style.characters.has(letter) or has_parts_of(style, letter))
  }

  if style.supports(language) { return :supported }
  if style.covers(language) { return :needs_reader }
  has_parts = language.letters.all(letter => style.lack_of(letter) != Lack.missing)
  if has_parts { :needs_positioning } else { :needs_characters }
}

// A family stands where its worst included style does.
pub fn Family.standing(self, language: Language) -> Standing {
  claim (result == :supported) == is_met_by(self, language)
  claim (result == :needs_reader) == lacks_only_a_reader(self, language)

  if @supports(language) { return :supported }
  var worst = Standing.needs_reader
  for at, style in @styles {
    invariant worst != :supported
    invariant (worst == :needs_reader)
      == every done in @styles[..at] { not done.is_included or has_letters_of(done, language) }

    if not style.is_included { continue }
    standing = style_standing(style, language)
    if Int(standing) > Int(worst) { worst = standing }
  }

  if @styles.any(style => style.is_included) { worst } else { :needs_characters }
}

pub spec fn lacks_only_a_reader(family: Family, language: Language) -> Bool {
  (any style in family.styles { style.is_included })
    and (every style in family.styles { not style.is_included or has_letters_of(style, language) })
    and not is_met_by(family, language)
}

// What would hurt a customer: they're told yes, and a style that they get can't print their text.
pub proof fn a_yes_means_every_letter_prints(family: Family, language: Language) {
  require family.supports(language)
  claim every style in family.styles {
    every letter in language.letters {
      not style.is_included
        or style.characters.has(letter)
        or (style.positioned.get(letter) is some(parts)
          and parts.all(part => style.characters.has(part)))
    }
  }
}

// What would hurt a customer: they're told yes, and get a style that a reader said was wrong.
// Answers, claims, editions and plans are all proved in terms of this one `supports`.
pub proof fn a_yes_means_nobody_objects(family: Family, language: Language) {
  require family.supports(language)
  claim every style in family.styles {
    if style.is_included and style.checks.get(language.id) is some(check) {
      check.report.is_approved
    }
  }
}

// However many characters a style gains, they can't stand in for a reader. They cost it a language
// only if that needs a reader, who approved one of them as a positioned letter.
pub proof fn characters_never_replace_a_reader(
  before: Style,
  added: Set<Character>,
  after: Style,
  language: Language,
) {
  require style_follows(before, :add(added), after)
  claim if language.needs_reader {
    meets(after, language)
      == (meets(before, language) and not is_newly_drawn(before, after, language))
  } else if meets(before, language) {
    meets(after, language)
  }
}
