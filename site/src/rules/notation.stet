// How a letter or a character is shown, on the screen and in a message.
import unicode
import ./letters { characters_of, first_char, is_accent }

// An accent by itself is shown on this, so that it doesn't land on its neighbor.
pub const dotted_circle = "◌"

pub fn display_letter(letter: Str) -> Text {
  first = first_char(letter)
  if is_shown_by_code(first) { return joined_codes(letter) }
  if is_accent(first) { "{dotted_circle}{letter}" } else { letter }
}

pub fn display_spaced(letters: [Text]) -> Text {
  letters.map(letter => display_letter(letter)).join(" ")
}

// The browser has no picture for it. That goes for a private-use or unassigned character too, which
// a font may still draw.
pub fn is_shown_by_code(char: Char) -> Bool {
  char.is_space() or not unicode.is_printable(char) or unicode.is_default_ignorable(char)
}

pub fn code_of(char: Char) -> Text { "U+{Int(char).hex(4).upper_ascii()}" }

pub fn joined_codes(letter: Str) -> Text {
  characters_of(letter).map(it => code_of(first_char(it))).join("+")
}
