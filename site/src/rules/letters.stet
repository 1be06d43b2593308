// Characters, which fonts have, and letters, which languages need.
import unicode

// One Unicode code point, as a font's character list has it.
pub type Character = Text where it.char_count() == 1, "must be one character"

// What a reader sees as one letter, in its composed form (NFC). Most are one character, as é is.
// Some, like Yoruba's ẹ́, have no character of their own, and can only be combinations.
pub type Letter = Text where it.size > 0, "can't be empty"

// A letter and the separate accents that go on it, in order.
pub type Parts = List<Character>

pub fn is_accent(char: Char) -> Bool { unicode.mark_category(char) is not none }

pub fn first_char(text: Str) -> Char {
  for char in text.chars { return char }
  panic("a letter is never empty")
}

pub fn characters_of(text: Str) -> List<Character> {
  var characters = List<Character>()
  for char in text.chars { characters.push("{char}") }
  characters
}

// The ways to build a letter from separate accents, with the fewest parts first. For ẹ́ those are
// ẹ + acute, and e + dot below + acute. A letter with no accent has none.
pub fn combinations(letter: Str) -> List<Parts> {
  pieces = characters_of(unicode.nfd(letter))
  var found = List<Parts>()
  for split in reverse 1..pieces.size {
    base = Character.of(unicode.nfc(pieces[..split].join(""))) else continue
    accents = pieces[split..]
    if accents.all(piece => is_accent(first_char(piece))) {
      var parts: Parts = [base]
      parts.extend(accents)
      found.push(parts)
    }
  }

  found
}

// Returns the letters, each followed by its capital if it has one, with nothing listed twice.
pub fn with_capitals(letters: [Letter]) -> List<Letter> {
  var all = Set<Letter>()
  for letter in letters {
    all.add(letter)
    all.add(capital_of(letter))
  }

  all.into_list()
}

fn capital_of(letter: Str) -> Letter {
  var capital = ""
  for char in letter.chars { capital.push_char(unicode.title_char(char)) }
  unicode.nfc(capital)
}
