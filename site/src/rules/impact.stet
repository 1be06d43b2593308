// What a change would do to the families' languages, for showing before it's made.
import ./claim_stakes { at_stake, newly_failing }
import ./family
import ./language
import ./language_answers { why_unsupported }
import ./register { Claim, Register }
import ./stakes { edited_languages }

// Past this many claims, or this many promises, a preview lists just their names, so that all of
// them stay in view.
pub const most_explained = 5

pub data FailingClaim { claim: Claim, family: Text, language: Text, why: Text }

// `lost` has the languages that would go with no claim failing, since they aren't advertised.
pub data Impact { failing: List<FailingClaim>, lost: List<Text>, gained: List<Text> }

pub fn impact(before: Register, after: Register) -> Impact {
  claim result.failing.map(it => it.claim) == newly_failing(before, after)

  var lost = List<Text>(), gained = List<Text>()
  edited = edited_languages(before, after)

  // When it's the language that changes, the news is which families are affected.
  names_languages = before.languages == after.languages
  for family in after.families {
    earlier = before.family(family.id) else continue
    for language in at_stake(before, family, after.languages, edited) {
      was_supported = before.language(language.id) is some(was) and earlier.supports(was)
      is_supported = family.supports(language)
      name = if names_languages { language.name } else { family.name }
      if is_supported and not was_supported { gained.push(name) }
      if was_supported and not is_supported and not family.advertised.has(language.id) {
        lost.push(name)
      }
    }
  }

  Impact { failing: newly_failing(before, after).map(it => explained(after, it)), lost, gained }
}

fn explained(register: Register, failing: Claim) -> FailingClaim {
  family = register.family(failing.family) else panic("a claim names its family")
  language = register.language(failing.language) else panic("a claim names its language")
  FailingClaim {
    claim: failing,
    family: family.name,
    language: language.name,
    why: why_unsupported(family, language),
  }
}
