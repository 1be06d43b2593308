// Finds the letters for which a family has accents to position.
import ./enquiry { Enquiry }
import ./family { Family }
import ./language { Language }
import ./letters { Letter, Parts }
import ./prose { letters_in }
import ./style { Style }

pub data Combination { letter: Letter, parts: Parts, needed_by: List<Text> }

// The letters that a language or an enquiry's text needs, and that some style builds from parts or
// could. Those that can't be had in any other way come first.
pub fn combinations_in(
  family: Family,
  languages: [Language],
  enquiries: [Enquiry],
) -> List<Combination> {
  var needed_by = Map<Letter, List<Text>>()
  for language in languages {
    for letter in language.letters { needed_by.get_or_insert(letter, []).push(language.name) }
  }

  for enquiry in enquiries {
    for letter in letters_in(enquiry.text) {
      needed_by.get_or_insert(letter, []).push("{enquiry.name} (enquiry)")
    }
  }

  var found = List<Combination>()
  for letter, names in needed_by {
    parts = family.styles.filter_map(style => parts_in_use(style, letter)).first() else continue
    found.push(Combination { letter, parts, needed_by: names })
  }

  found.sorted_by(it => it.letter.char_count() == 1)
}

// The parts that a style builds a letter from, or would have to.
pub fn parts_in_use(style: Style, letter: Str) -> Parts? {
  if style.positioned.get(letter) is some(parts) { return parts }
  if style.characters.has(letter) { none } else { style.parts_for(letter) }
}
