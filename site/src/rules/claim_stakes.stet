// The quick way to find the claims that a change makes fail (see stakes.stet). It's proved to agree
// with the rule, which is `is_failing` in register.stet.
import ./family { Family, is_met_by }
import ./language { Language }
import ./register { Claim, Register, fails_in, is_failing }
import ./stakes { edited_languages, styles_unlike }

// The claims that fail after a change, and didn't before it.
pub fn newly_failing(before: Register, after: Register) -> List<Claim> {
  claim every wanted: Claim {
    result.has(wanted) == (is_failing(after, wanted) and not is_failing(before, wanted))
  }

  edited = edited_languages(before, after)
  after.families.flat_map(family => newly_failing_in(before, family, after.languages, edited))
}

fn newly_failing_in(
  before: Register,
  family: Family,
  languages: [Language],
  edited: [Language],
) -> List<Claim> {
  proved require every language in languages {
    edited.has(language) or before.languages.has(language)
  }

  proved require every language in edited { languages.has(language) }
  claim every wanted: Claim {
    result.has(wanted) == (fails_in(family, languages, wanted) and not is_failing(before, wanted))
  }

  failing = failing_among(family, at_stake(before, family, languages, edited))
  failing.filter(it => not before.has_failing(it))
}

// The languages to try for a family. With each of the others, it stands just as it did before.
pub fn at_stake(
  before: Register,
  family: Family,
  languages: [Language],
  edited: [Language],
) -> List<Language> {
  proved require every language in edited { languages.has(language) }
  claim every language in result { languages.has(language) }
  claim every language in languages {
    result.has(language)
      or (not edited.has(language)
        and before.family(family.id) is some(earlier)
        and earlier.advertised.has(language.id) == family.advertised.has(language.id)
        and is_met_by(earlier, language) == is_met_by(family, language))
  }

  earlier = before.family(family.id) else return languages
  if earlier == family { return edited }
  if earlier.styles.any(it => it.is_included) != family.styles.any(it => it.is_included) {
    return languages
  }

  (gone, fresh) = (styles_unlike(earlier, family), styles_unlike(family, earlier))
  languages.filter(
    it => edited.has(it)
      or earlier.advertised.has(it.id) != family.advertised.has(it.id)
      or gone.all(style => style.supports(it)) != fresh.all(style => style.supports(it))
  )
}

fn failing_among(family: Family, languages: [Language]) -> List<Claim> {
  claim every wanted: Claim { result.has(wanted) == fails_in(family, languages, wanted) }

  languages
    .filter(it => family.advertised.has(it.id) and not family.supports(it))
    .map(it => Claim { family: family.id, language: it.id })
}
