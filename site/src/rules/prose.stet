// Reads a customer's own words. Unlike a pasted list, these are taken just as they're spelled.
import unicode
import ./letters { Letter, first_char, is_accent }

// The different letters of a text, in the order that they first appear.
pub fn letters_in(text: Str) -> List<Letter> {
  Set.of(pieces_of(text)).into_list().filter(piece => not is_ignored(first_char(piece)))
}

// Cuts the whole text into its letters, and the invisible characters between them. It's composed
// first, since the parts of a Korean syllable aren't accents, and would otherwise stay apart.
pub fn pieces_of(text: Str) -> List<Letter> {
  var pieces = List<Text>(), takes_accents = false
  for char in unicode.nfc(text).chars {
    is_visible = not is_ignored(char)
    if takes_accents and is_visible and is_accent(char) {
      pieces[pieces.size - 1].push_char(char)
    } else {
      pieces.push("{char}")
      takes_accents = is_visible
    }
  }

  pieces.map(piece => Letter(piece))
}

// The browser has no picture for a private-use or unassigned character, but a font may, and the
// customer expects to see it. So those count.
pub fn is_ignored(char: Char) -> Bool {
  char.is_space() or unicode.category(char) == :control or unicode.is_default_ignorable(char)
}
