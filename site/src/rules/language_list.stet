// A language's list of letters. A misread list would ask a font for the wrong things, so it has
// these rules besides those in lists.stet:
// - An accent belongs to the letter before it, and letters are composed.
// - One letter can be given as joined codes, and an accent's own code can't follow a letter.
// - A range skips the codes that Unicode hasn't assigned.
// - A dash, a tilde, a bracket or a brace is refused, except as the dash of a span or a range.
// - A pair such as sh is two letters, and not a glyph's name.
import unicode
import ./letters { Character, Letter, first_char, is_visible, is_visible_accent }
import ./lists {
  Problem, check_is_literal, clusters, max_characters, read_hex, read_word, without_last_comma,
}
import ./notation { display_letter, joined_codes }

// Dashes and tildes that Unicode doesn't class as dash punctuation. The first is the soft hyphen.
const other_dashes = "\u{AD}−⁻₋˗➖⁃⹃~～˜˷⁓∼∽ⸯ⸛⸞⸟"

const brackets_and_braces =
  "[]［］﹇﹈⁅⁆⟦⟧〚〛⦋⦌⦍⦎⦏⦐⹕⹖⹗⹘\{}\u{ff5b}\u{ff5d}\u{fe5b}\u{fe5c}︷︸⦃⦄\u{2774}\u{2775}"

pub fn read(text: Str) -> List<Letter> {
  var found = Set<Letter>(), previous: Text? = none
  for word in unicode.words(text) {
    if read_joined_codes(word) is some(letter) {
      found.add(unicode.nfc(letter))
      previous = letter
    } else {
      reading = read_word(word, char => unicode.category(char) != :unassigned)
      if reading is not :ranges(_) { check_has_no_sign(word) }
      match reading {
        :ranges(ranges) => for range in ranges {
          if range is [character] and previous is some(letter) { check_is_apart(letter, character) }
          for character in range { found.add(unicode.nfc(character)) }
          previous = range.last()
        }
        :bad_code(code) => fail Problem.bad_code(code)
        :spelled => {
          if without_last_comma(word).char_count() > 2 { check_is_literal(word) }
          typed = clusters(word)
          for cluster in typed { found.add(unicode.nfc(cluster)) }
          previous = typed.last()
        }
      }
    }

    if found.size > max_characters { fail Problem.too_many }
  }

  found.into_list()
}

// Writes letters for `read` to read back.
pub fn write(letters: [Letter]) -> Text {
  letters
    .map(it => if is_sign(first_char(it)) { joined_codes(it) } else { display_letter(it) })
    .join(" ")
}

// Reads one letter that's given as the codes of its parts, as in U+E000+U+0301.
fn read_joined_codes(word: Str) -> Text? {
  var letter = ""
  for digits in (try without_last_comma(word).strip_prefix("U+")).split_text("+U+") {
    letter.push_char(try Char.of(u32(try read_hex(digits))))
  }

  if letter.char_count() > 1 and clusters(letter) == [letter] { letter } else { none }
}

// "U+025B U+0301" may be one letter or two. Taking it for two would ask for no positioning.
fn check_is_apart(previous: Str, coded: Character) {
  (base, char) = (first_char(previous), first_char(coded))
  may_be_letter = unicode.is_letter(base) or unicode.category(base) is :private_use | :unassigned
  if may_be_letter and is_visible(base) and is_visible_accent(char) {
    fail Problem.loose_accent(previous, coded)
  }
}

// Taking "а - я" or "[a b]" as it's spelled would ask for the wrong letters.
fn check_has_no_sign(word: Str) {
  for char in word.chars {
    if is_sign(char) { fail Problem.stray_sign(word, char) }
  }
}

// Whether people use it to write a span or a set.
fn is_sign(char: Char) -> Bool {
  unicode.category(char) == :dash_punctuation
    or other_dashes.contains("{char}")
    or brackets_and_braces.contains("{char}")
}
