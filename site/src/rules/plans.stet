// The few additions that would unlock the most languages.
import ./additions { Addition, Shortfall, has_additions, is_completed, is_listed, with_additions }
import ./family { Family, is_met_by }
import ./language { Language }
import ./letters { Letter, combinations }
import ./style { Style, is_newly_drawn, is_rejected_for, meets }
import ./search { Want, best_choices }

const max_budget = 12

// `readies` has the languages that would then have all their letters, and still need a reader.
pub data Plan {
  additions: List<Addition>,
  unlocks: List<Language>,
  readies: List<Language>,
  is_best: Bool,
}

// Returns a plan for each budget from 1 up. Languages that are readied only break ties.
pub fn best_plans(family: Family, short: Shortfall) -> List<Plan> {
  claim result.size == max_budget
  claim every plan in result {
    plan.unlocks
      == short.gaps.map(gap => gap.language).filter(it => would_unlock(family, plan.additions, it))
  }

  wants = short.gaps.map(gap => Want {
    needs: gap.needs.keys(),
    worth: if gap.awaits_reader { 1 } else { short.gaps.size + 1 },
  })

  languages = short.gaps.map(gap => gap.language)

  // The search knows just one way to close each gap, so it can't rule out a plan that takes
  // another.
  is_exact =
    short.gaps.all(gap => gap.awaits_reader or not short.has_shortcut(family, gap.language))
  best_choices(wants, short.additions.size, max_budget).map(
    choice => assess(
      family,
      languages,
      choice.items.map(at => short.additions[at]),
      choice.is_best and is_exact,
    )
  )
}

// The search only proposes. What a plan unlocks comes from making its additions on a copy.
fn assess(
  family: Family,
  languages: [Language],
  take additions: List<Addition>,
  is_best: Bool,
) -> Plan {
  claim result.unlocks == languages.filter(it => would_unlock(family, result.additions, it))

  // No plan ever counts a language that a reader would have to approve.
  claim every language in result.unlocks {
    not language.needs_reader and not family.is_turned_down(language)
  }

  after = with_additions(family, additions)
  prove every it in languages {
    would_unlock(family, additions, it) == (is_met_by(after, it) and not is_met_by(family, it))
  } by {
    additions_unlock_what_was_planned(family, additions, after, it)
  }

  Plan {
    additions,
    unlocks: languages.filter(it => after.supports(it) and not family.supports(it)),
    readies: languages.filter(it => after.standing(it) == :needs_reader),
    is_best,
  }
}

// What a plan would unlock, worked out from its list alone and not by making the additions.
pub spec fn would_unlock(family: Family, additions: [Addition], language: Language) -> Bool {
  opaque

  has_every_letter = every style in family.styles {
    not style.is_included
      or every letter in language.letters { would_set(style, additions, letter) }
  }

  (any style in family.styles { style.is_included })
    and has_every_letter
    and not language.needs_reader
    and (every style in family.styles {
      not style.is_included or not is_rejected_for(style, language)
    })
    and not is_met_by(family, language)
}

spec fn would_set(style: Style, additions: [Addition], letter: Letter) -> Bool {
  would_have_parts = any parts in combinations(letter) {
    every part in parts { would_have(style, additions, part) }
  }

  would_have(style, additions, letter)
    or style.positioned.has(letter)
    or (is_listed(additions, :position, style.id, letter) and would_have_parts)
}

spec fn would_have(style: Style, additions: [Addition], letter: Letter) -> Bool {
  style.characters.has(letter)
    or (letter.char_count() == 1 and is_listed(additions, :draw, style.id, letter))
}

// Recording additions as done wins exactly the languages that their list would unlock.
pub proof fn additions_unlock_what_was_planned(
  before: Family,
  additions: [Addition],
  after: Family,
  language: Language,
) {
  require has_additions(before, additions, after)
  claim would_unlock(before, additions, language)
    == (is_met_by(after, language) and not is_met_by(before, language))

  // It costs a language only by drawing a letter that a required reader approved as positioned.
  claim if is_met_by(before, language) and not is_met_by(after, language) {
    language.needs_reader and any at, style in before.styles {
      style.is_included and is_newly_drawn(style, after.styles[at], language)
    }
  }

  prove every at, style in before.styles {
    meets(after.styles[at], language)
      == if language.needs_reader or is_rejected_for(style, language) {
        meets(style, language) and not is_newly_drawn(style, after.styles[at], language)
      } else {
        every letter in language.letters { would_set(style, additions, letter) }
      }
  } by {
    a_style_gains_what_was_planned(style, additions, after.styles[at], language)
  }
}

proof fn a_style_gains_what_was_planned(
  before: Style,
  additions: [Addition],
  after: Style,
  language: Language,
) {
  require is_completed(before, additions, after)
  claim meets(after, language)
    == if language.needs_reader or is_rejected_for(before, language) {
      meets(before, language) and not is_newly_drawn(before, after, language)
    } else {
      every letter in language.letters { would_set(before, additions, letter) }
    }

  prove every letter in language.letters {
    (after.characters.has(letter) or after.positioned.has(letter))
      == would_set(before, additions, letter)
  }
}
