// A smaller edition is a new family, with some of another's styles and characters.
import unicode
import ./accents { parts_in_use }
import ./family { Family, is_met_by }
import ./impact { Impact, impact }
import ./language { Language }
import ./letters { Character, first_char, is_accent }
import ./register { Claim, Register, fails_in }
import ./style { Style, StyleId, is_without, meets }

pub data Cuts { styles: Set<StyleId> = Set(), characters: Set<Character> = Set() }

// The family after the cuts, with all of its claims still on it, to see which of them fail.
pub fn cut_down(family: Family, cuts: Cuts) -> Family {
  claim is_cut_down(family, cuts, result)
  claim every style in result.styles { style.is_included and not cuts.styles.has(style.id) }
  claim every style in result.styles {
    every character in cuts.characters { not style.characters.has(character) }
  }

  kept = family.styles.filter(style => style.is_included and not cuts.styles.has(style.id))
  Family { ..family, styles: kept.map(style => without(style, cuts.characters)) }
}

fn without(take style: Style, characters: Set<Character>) -> Style {
  claim is_without(old style, characters, result)

  style.remove(characters)
  style
}

// The draft has each included style that wasn't cut, in order. All that each has lost is the cut
// characters and whatever rested on them, and it has gained nothing.
pub spec fn is_cut_down(family: Family, cuts: Cuts, draft: Family) -> Bool {
  kept = family.styles.filter(style => style.is_included and not cuts.styles.has(style.id))
  identical(draft, Family { ..family, styles: draft.styles })
    and draft.styles.size == kept.size
    and every at, style in kept { is_without(style, cuts.characters, draft.styles[at]) }
}

// What would hurt a customer: a cut style is passed for a language that the whole one never was.
pub proof fn a_cut_style_gains_no_language(family: Family, cuts: Cuts, language: Language) {
  claim every style in cut_down(family, cuts).styles {
    if meets(style, language) {
      any whole in family.styles { whole.id == style.id and meets(whole, language) }
    }
  }
}

// What would hurt the foundry: an edition loses a language that none of its cuts touched.
pub proof fn an_untouched_language_survives(family: Family, cuts: Cuts, language: Language) {
  require is_met_by(family, language)
  require any style in family.styles { style.is_included and not cuts.styles.has(style.id) }
  require every style in family.styles { is_spared(style, cuts.characters, language) }
  claim is_met_by(cut_down(family, cuts), language)

  kept = family.styles.filter(style => style.is_included and not cuts.styles.has(style.id))
  draft = cut_down(family, cuts)
  prove every at, style in draft.styles { meets(style, language) } by {
    a_spared_style_survives(kept[at], cuts.characters, style, language)
  }
}

proof fn a_spared_style_survives(
  whole: Style,
  cut: Set<Character>,
  style: Style,
  language: Language,
) {
  require is_without(whole, cut, style)
    and is_spared(whole, cut, language)
    and meets(whole, language)
  claim meets(style, language)
}

spec fn is_spared(style: Style, cut: Set<Character>, language: Language) -> Bool {
  every letter in language.letters {
    not cut.has(letter)
      and if style.positioned.get(letter) is some(parts) {
        every part in parts { not cut.has(part) }
      }
  }
}

pub fn edition_impact(family: Family, draft: Family, languages: [Language]) -> Impact {
  claim every wanted: Claim {
    result.failing.map(it => it.claim).has(wanted)
      == (fails_in(draft, languages, wanted) and not fails_in(family, languages, wanted))
  }

  impact(Register { families: [family], languages }, Register { families: [draft], languages })
}

// Makes a draft into a family of its own, which advertises just the claims that hold for it.
pub fn published(draft: Family, id: Str, cut_from: Str, languages: [Language]) -> Family {
  claim identical(result.styles, draft.styles)
  claim result.id == id and result.name == draft.name and result.cut_from == cut_from
  claim every wanted: Text {
    result.advertised.has(wanted) == any it in languages {
      it.id == wanted and draft.advertised.has(wanted) and is_met_by(draft, it)
    }
  }

  holding = languages.filter(it => draft.advertised.has(it.id) and draft.supports(it))
  Family { ..draft, id, cut_from, advertised: Set.of(holding.map(it => it.id)) }
}

// The letters and accents that none of these languages use. Basic Latin, figures and punctuation
// are never surplus, since any text may have a name, a number or an address in it.
pub fn surplus(family: Family, languages: [Language]) -> Set<Character> {
  var used = Set<Text>()
  for letter in languages.flat_map(language => language.letters) {
    used.add(letter)
    for style in family.styles {
      for part in parts_in_use(style, letter) else continue { used.add(part) }
    }
  }

  family.characters().filter(character => {
    char = first_char(character)
    Int(char) > 0x7F and (unicode.is_letter(char) or is_accent(char)) and not used.has(character)
  })
}
