// Every family's answer to an enquiry, best first. enquiry_answers.stet puts them into words.
import ./answers { Verdict }
import ./enquiry { Enquiry }
import ./family { Family }
import ./letters { alphabetical }
import ./needs { Needs, is_satisfied_by, needs_of, satisfies, sets_all, will_do }
import ./register { Register }
import ./style { has_letters_of, is_rejected_for }

// `lacking` counts different letters.
pub data Offer { family: Family, verdict: Verdict, lacking: Int }

pub fn offers_for(register: Register, enquiry: Enquiry) -> List<Offer> {
  claim is_permutation(result.map(it => it.family), register.families)
  claim every offer in result {
    (offer.verdict == :yes) == will_do(offer.family, register.languages, enquiry)
  }

  claim if needs_of(register, enquiry) returns asked {
    every offer in result { offer.verdict == enquiry_verdict(offer.family, asked) }
  }

  claim every at in 1..result.size { rank(result[at - 1]) <= rank(result[at]) }
  claim every at in 1..result.size { Int(result[at - 1].verdict) <= Int(result[at].verdict) }

  needs = needs_of(register, enquiry)
  register.families
    .map(family => Offer {
      family,
      verdict: enquiry_verdict(family, needs),
      lacking: needs.lacking_in(family).size,
    })
    .sorted_by(offer => rank(offer))
}

fn rank(offer: Offer) -> (Bool, Int, Int, Text) {
  is_empty = not offer.family.styles.any(style => style.is_included)
  (is_empty, Int(offer.verdict), offer.lacking, alphabetical(offer.family.name))
}

pub fn enquiry_verdict(family: Family, needs: Needs) -> Verdict {
  claim result
    == if is_satisfied_by(family, needs) {
      Verdict.yes
    } else if could_be_approved(family, needs) {
      Verdict.unconfirmed
    } else if any style in family.styles { style.is_included and satisfies(style, needs) } {
      Verdict.some_styles
    } else {
      Verdict.no
    }

  if needs.are_met_by(family) { return :yes }
  if family.styles.any(style => style.is_included)
      and needs.lacking_in(family).is_empty()
      and not needs.languages.any(it => family.is_turned_down(it)) {
    return :unconfirmed
  }

  if family.styles.any(style => style.is_included and needs.are_met_in(style)) {
    :some_styles
  } else {
    :no
  }
}

// There are included styles, and each has every letter and no rejection.
spec fn could_be_approved(family: Family, needs: Needs) -> Bool {
  (any style in family.styles { style.is_included }) and every style in family.styles {
    if style.is_included {
      sets_all(style, needs.letters) and every language in needs.languages {
        has_letters_of(style, language) and not is_rejected_for(style, language)
      }
    }
  }
}

// What would hurt a customer: they're told yes, and a style that they get can't print a letter that
// they sent, or is one that a reader of their language said was wrong.
pub proof fn a_yes_means_their_words_print(family: Family, needs: Needs) {
  require enquiry_verdict(family, needs) == :yes
  claim every style in family.styles {
    every letter in needs.letters {
      not style.is_included
        or style.characters.has(letter)
        or (style.positioned.get(letter) is some(parts)
          and parts.all(part => style.characters.has(part)))
    }
  }

  claim every style in family.styles {
    every language in needs.languages {
      if style.is_included and style.checks.get(language.id) is some(check) {
        check.report.is_approved
      } else {
        not style.is_included or not language.needs_reader
      }
    }
  }
}
