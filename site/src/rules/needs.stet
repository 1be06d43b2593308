// What an enquiry needs of a font, and whether a style or a family has it.
import ./enquiry { Enquiry }
import ./family { Family }
import ./language { Language }
import ./letters { Letter }
import ./prose { letters_in }
import ./register { Register }
import ./style { Style, meets }

// `letters` has those of the text.
pub data Needs { languages: List<Language>, letters: List<Letter> }

pub fn needs_of(register: Register, enquiry: Enquiry) -> Needs {
  claim every style: Style {
    satisfies(style, result) == style_will_do(style, register.languages, enquiry)
  }

  claim every family: Family {
    is_satisfied_by(family, result) == will_do(family, register.languages, enquiry)
  }

  Needs { languages: register.languages_of(enquiry), letters: letters_in(enquiry.text) }
}

// The rule for a yes, in terms of what's saved and apart from the code that applies it.
pub spec fn will_do(family: Family, languages: [Language], enquiry: Enquiry) -> Bool {
  (any style in family.styles { style.is_included }) and every style in family.styles {
    if style.is_included { style_will_do(style, languages, enquiry) }
  }
}

pub spec fn style_will_do(style: Style, languages: [Language], enquiry: Enquiry) -> Bool {
  sets_all(style, letters_in(enquiry.text)) and every language in languages {
    if enquiry.languages.has(language.id) { meets(style, language) }
  }
}

pub spec fn sets_all(style: Style, letters: [Letter]) -> Bool {
  every letter in letters { style.characters.has(letter) or style.positioned.has(letter) }
}

pub spec fn satisfies(style: Style, needs: Needs) -> Bool {
  sets_all(style, needs.letters) and every language in needs.languages { meets(style, language) }
}

pub spec fn is_satisfied_by(family: Family, needs: Needs) -> Bool {
  (any style in family.styles { style.is_included }) and every style in family.styles {
    if style.is_included { satisfies(style, needs) }
  }
}

pub fn Needs.are_met_in(self, style: Style) -> Bool {
  claim result == satisfies(style, self)

  @letters.all(letter => style.can_set(letter)) and @languages.all(it => style.supports(it))
}

pub fn Needs.are_met_by(self, family: Family) -> Bool {
  claim result == is_satisfied_by(family, self)

  family.styles.any(style => style.is_included)
    and family.styles.all(style => not style.is_included or @are_met_in(style))
}

pub fn Needs.every_letter(self) -> Set<Letter> {
  Set.of(@languages.flat_map(it => it.letters) + @letters)
}

// The different letters, of the languages and the text together, that some included style lacks.
pub fn Needs.lacking_in(self, family: Family) -> Set<Letter> {
  claim every letter: Letter {
    result.has(letter)
      == ((@letters.has(letter) or any language in @languages { language.letters.has(letter) })
        and any style in family.styles { style.is_included and not style.can_set(letter) })
  }

  @every_letter()
    .filter(letter => family.styles.any(style => style.is_included and not style.can_set(letter)))
}
