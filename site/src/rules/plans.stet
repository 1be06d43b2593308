// The few additions that would unlock the most languages.
import ./additions { Addition, Shortfall, additions_never_replace_a_reader, with_additions }
import ./family { Family, is_met_by }
import ./language { Language }
import ./search { Want, best_choices }

const max_budget = 12

// `readies` has the languages that would then have all their letters, and still need a reader.
pub data Plan {
  additions: List<Addition>,
  unlocks: List<Language>,
  readies: List<Language>,
  is_best: Bool,
}

// Returns a plan for each budget from 1 up. Languages that are readied only break ties.
pub fn best_plans(family: Family, short: Shortfall) -> List<Plan> {
  wants = short.gaps.map(gap => Want {
    needs: gap.needs.keys(),
    worth: if gap.language.needs_reader { 1 } else { short.gaps.size + 1 },
  })

  languages = short.gaps.map(gap => gap.language)
  best_choices(wants, short.additions.size, max_budget).map(
    choice => assess(family, languages, choice.items.map(at => short.additions[at]), choice.is_best)
  )
}

// The search only proposes. What a plan promises comes from making its additions on a copy.
fn assess(
  family: Family,
  languages: [Language],
  take additions: List<Addition>,
  is_best: Bool,
) -> Plan {
  claim result.unlocks == languages.filter(
    it => is_met_by(with_additions(family, result.additions), it) and not is_met_by(family, it)
  )

  // No plan ever promises a language that a reader would have to approve.
  claim every language in result.unlocks { not language.needs_reader }

  after = with_additions(family, additions)
  prove every it in languages {
    not it.needs_reader or after.supports(it) == family.supports(it)
  } by {
    if it.needs_reader { additions_never_replace_a_reader(family, after, it) }
  }

  Plan {
    additions,
    unlocks: languages.filter(it => after.supports(it) and not family.supports(it)),
    readies: languages.filter(it => after.standing(it) == :needs_reader),
    is_best,
  }
}
