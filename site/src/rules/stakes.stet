// A form is previewed at every keystroke, which leaves no time to try every family against every
// language and enquiry. Only the languages and styles that a change touched need to be tried, and
// this finds those. claim_stakes.stet uses them for claims, and promise_stakes.stet for promises.
import ./family { Family, is_met_by }
import ./language { Language }
import ./register { Register }
import ./style { Style, meets }

pub fn edited_languages(before: Register, after: Register) -> List<Language> {
  after.languages.filter(it => not before.languages.has(it))
}

pub spec fn are_edited(before: Register, after: Register, edited: [Language]) -> Bool {
  (every language in after.languages { edited.has(language) or before.languages.has(language) })
    and every language in edited { after.languages.has(language) }
}

// The included styles that the other family doesn't include as they are.
pub fn styles_unlike(family: Family, other: Family) -> List<Style> {
  claim are_fresh(other, family, result)
  claim every language: Language {
    if is_met_by(family, language) {
      every style in result { meets(style, language) }
    }
  }

  claim every language: Language {
    if is_met_by(other, language) and every style in result { meets(style, language) } {
      every style in family.styles { not style.is_included or meets(style, language) }
    }
  }

  family.styles.filter(
    style => style.is_included
      and not other.styles.any(it => it.is_included and are_alike(it, style))
  )
}

// These are included styles of the family, and it has no other that the earlier one lacked.
pub spec fn are_fresh(earlier: Family, family: Family, fresh: [Style]) -> Bool {
  (every style in fresh {
    style.is_included and any it in family.styles { identical(it, style) }
  })
    and every style in family.styles {
      not style.is_included
        or (any it in fresh { identical(it, style) })
        or any it in earlier.styles { it.is_included and are_alike(it, style) }
    }
}

// They may differ in name, which no language cares about.
fn are_alike(style: Style, other: Style) -> Bool {
  claim every language: Language {
    if result { meets(style, language) == meets(other, language) }
  }

  style.id == other.id
    and style.characters == other.characters
    and style.positioned == other.positioned
    and style.checks == other.checks
}
