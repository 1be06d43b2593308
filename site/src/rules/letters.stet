// Characters, which fonts have, and letters, which languages need.
import unicode

// One Unicode code point, as a font's character list has it.
pub type Character = Text where it.char_count() == 1, "must be one character"

// What a reader sees as one letter, in its composed form (NFC). Most are one character, as é is.
// Some, like Yoruba's ẹ́, have no character of their own, and can only be combinations.
pub type Letter = Text where it.size > 0, "can't be empty"

// A letter and the separate accents that go on it, in order.
pub type Parts = List<Character>

pub fn is_accent(char: Char) -> Bool { unicode.mark_category(char) is not none }

// The browser has no picture for a private-use or unassigned character, but a font may, and the
// customer expects to see it. So those count as visible.
pub fn is_visible(char: Char) -> Bool {
  not (char.is_space() or unicode.category(char) == :control or unicode.is_default_ignorable(char))
}

// Unicode also counts some invisible characters as accents, such as the variation selectors.
pub fn is_visible_accent(char: Char) -> Bool { is_accent(char) and is_visible(char) }

pub fn first_char(text: Str) -> Char {
  for char in text.chars { return char }
  panic("a letter is never empty")
}

// A key that puts names in alphabetical order, whatever their case and accents.
pub fn alphabetical(name: Str) -> Text { unicode.nfd(unicode.lower(name)) }

pub fn characters_of(text: Str) -> List<Character> {
  var characters = List<Character>()
  for char in text.chars { characters.push("{char}") }
  characters
}

// The ways to build a letter from separate accents. For ẹ́ those are ẹ + acute, e + dot below +
// acute, and é + dot below. Those that keep the accents in Unicode's order come first, and then
// those with fewer parts. A letter with no accent has none.
pub fn combinations(letter: Str) -> List<Parts> {
  pieces = characters_of(unicode.nfd(letter))
  split = 1 + (pieces.find_last_where(piece => not is_accent(first_char(piece))) else 0)
  if split >= pieces.size { return [] }
  var apart: Parts = [Character.of(unicode.nfc(pieces[..split].join(""))) else return []]
  apart.extend(pieces[split..])

  var found: List<Parts> = [apart], shortest: List<Parts> = [apart]
  for _ in 2..apart.size {
    shortest = Set.of(shortest.flat_map(parts => with_an_accent_joined(parts))).into_list()
    found = shortest + found
  }

  found.sorted_by(parts => parts.map(part => unicode.nfd(part)).join("") != pieces.join(""))
}

// Each way to spell the same letter with a base that already has one of these accents.
// A text can pile thousands of accents on one letter, so each different one is tried just once.
fn with_an_accent_joined(parts: Parts) -> List<Parts> {
  var found = List<Parts>(), passed = Set<Character>()
  for at in 1..parts.size {
    accent = parts[at]
    if passed.has(accent) { continue }
    between = passed.keys().join("")
    passed.add(accent)
    base = Character.of(unicode.nfc("{parts[0]}{accent}")) else continue

    // Two accents on the same side of a letter can't change places.
    if unicode.nfd("{base}{between}") != unicode.nfd("{parts[0]}{between}{accent}") { continue }
    var shorter = copy parts
    _ = shorter.remove(at)
    shorter[0] = base
    found.push(shorter)
  }

  found
}

// Returns the letters, each followed by its capital if it has one, with nothing listed twice.
pub fn with_capitals(letters: [Letter]) -> List<Letter> {
  var all = Set<Letter>()
  for letter in letters {
    all.add(letter)
    all.add(capital_of(letter))

    // Where I is the capital of ı, that of i is İ.
    if letter == "ı" and letters.has("i") { all.add("İ") }
  }

  all.into_list()
}

// A Latin letter is taken apart first, since the capital of ǰ exists only as J and a caron. Other
// scripts aren't, so ΐ and ΰ get none.
fn capital_of(letter: Str) -> Letter {
  is_latin = unicode.script(first_char(letter)) == :latin
  spelled: Text = if is_latin { unicode.nfd(letter) } else { letter }
  var capital = ""
  for char in spelled.chars { capital.push_char(unicode.title_char(char)) }
  unicode.nfc(capital)
}
