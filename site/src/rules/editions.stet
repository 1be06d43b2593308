// A smaller edition is a new family, with some of another's styles and characters.
import unicode
import ./family { Family, is_met_by }
import ./impact { Impact, impact }
import ./language { Language }
import ./letters { Character, first_char, is_accent }
import ./register { Register }
import ./style { Style, StyleId }

pub data Cuts { styles: Set<StyleId> = Set(), characters: Set<Character> = Set() }

// The family after the cuts, with all of its claims still on it, to see which of them fail.
pub fn cut_down(family: Family, cuts: Cuts) -> Family {
  claim result.id == family.id and identical(result.advertised, family.advertised)
  claim every style in result.styles { style.is_included and not cuts.styles.has(style.id) }
  claim every style in result.styles {
    every character in cuts.characters { not style.characters.has(character) }
  }

  kept = family.styles.filter(style => style.is_included and not cuts.styles.has(style.id))
  Family { ..family, styles: kept.map(style => without(style, cuts.characters)) }
}

fn without(take style: Style, characters: Set<Character>) -> Style {
  style.remove(characters)
  style
}

pub fn edition_impact(family: Family, draft: Family, languages: [Language]) -> Impact {
  impact(Register { families: [family], languages }, Register { families: [draft], languages })
}

// Makes a draft into a family of its own, which advertises just the claims that hold for it.
pub fn published(draft: Family, id: Str, cut_from: Str, languages: [Language]) -> Family {
  claim identical(result.styles, draft.styles)
  claim every wanted: Text {
    result.advertised.has(wanted) == any it in languages {
      it.id == wanted and draft.advertised.has(wanted) and is_met_by(draft, it)
    }
  }

  holding = languages.filter(it => draft.advertised.has(it.id) and draft.supports(it))
  Family { ..draft, id, cut_from, advertised: Set.of(holding.map(it => it.id)) }
}

// The letters and accents that none of these languages use. Basic Latin, figures and punctuation
// are never surplus, since any text may have a name, a number or an address in it.
pub fn surplus(family: Family, languages: [Language]) -> Set<Character> {
  var used = Set<Text>()
  for letter in languages.flat_map(language => language.letters) {
    used.add(letter)
    for style in family.styles {
      for part in style.positioned.get(letter) else continue { used.add(part) }
    }
  }

  family.characters().filter(character => {
    char = first_char(character)
    Int(char) > 0x7F and (unicode.is_letter(char) or is_accent(char)) and not used.has(character)
  })
}
