// Reads a customer's own words. Unlike a pasted list, these are taken just as they're spelled.
import unicode
import ./letters { Letter, first_char, is_visible, is_visible_accent }

// The different letters of a text, in the order that they first appear.
pub fn letters_in(text: Str) -> List<Letter> {
  Set.of(pieces_of(text)).into_list().filter(piece => is_visible(first_char(piece)))
}

// Cuts the whole text into its letters, and the invisible characters between them. It's composed
// first, since the parts of a Korean syllable aren't accents, and would otherwise stay apart.
pub fn pieces_of(text: Str) -> List<Letter> {
  var pieces = List<Text>(), takes_accents = false
  for char in unicode.nfc(text).chars {
    if takes_accents and is_visible_accent(char) {
      pieces[pieces.size - 1].push_char(char)
    } else {
      pieces.push("{char}")
      takes_accents = is_visible(char)
    }
  }

  pieces.map(piece => Letter(piece))
}
