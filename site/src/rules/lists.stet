// Reads and writes the lists that staff paste. A list is characters, run together or spaced out,
// spans such as a-z, and codes such as U+0151, U+0020-007E or uni0151. A comma straight after a
// letter, an accent, a digit, a span or a code only separates, and any other is a character.
import unicode
import ./letters {
  Character, Letter, characters_of, first_char, is_accent, is_visible, is_visible_accent,
}
import ./notation { code_of, display_letter, dotted_circle, joined_codes }

// An OpenType font has room for no more glyphs than this.
pub const max_characters = 65_535

const code_prefixes = ["U+", "u+", "0x", "uni"]

// What other tools put between the items of a list, or round them.
const separators = `,;/|\"'()[]{}`

// Dashes and tildes that Unicode doesn't class as dash punctuation. The first is the soft hyphen.
const other_dashes = "\u{AD}−⁻₋˗➖⁃⹃~～˜˷⁓∼∽ⸯ⸛⸞⸟"

const brackets_and_braces =
  "[]［］﹇﹈⁅⁆⟦⟧〚〛⦋⦌⦍⦎⦏⦐⹕⹖⹗⹘\{}\u{ff5b}\u{ff5d}\u{fe5b}\u{fe5c}︷︸⦃⦄\u{2774}\u{2775}"

pub type Problem =
  | bad_code(Text)
  | bad_span(Text)
  | stray_sign(Text, Char)
  | glyph_name(Text)
  | bare_number(Text)
  | loose_accent(Text, Character)
  | too_many

pub fn Problem.message(self) -> Text {
  match self {
    :bad_code(word) => "“{word}” isn't a code like U+0151, or a range like U+0020-007E."
    :bad_span(word) => "“{word}” isn't one span like a-z or A-Z. Put spaces between spans, or around a dash that's a character."
    :stray_sign(word, sign) => "“{word}” isn't a letter or one span. Write a span like a-z or U+0430-044F, with no brackets or spaces in it, and a space before the next. If the language really needs “{sign}”, give its code, {code_of(sign)}."
    :glyph_name(word) => "“{word}” looks like a glyph's name. Paste the characters or their codes, or put spaces between these letters."
    :bare_number(word) =>
      "“{word}” looks like a code. Write U+{word}, or put spaces between these digits."
    :loose_accent(letter, accent) => "{code_of(first_char(accent))} is an accent. Write {display_letter("{letter}{accent}")} if it goes on the letter before it, or {display_letter(accent)} if it's needed by itself."
    :too_many =>
      "That's more than the {max_characters.with_commas()} characters that a font can hold."
  }
}

// Reads a font's list. Nothing is composed, since having e and an acute isn't having é.
pub fn read_characters(text: Str) -> Set<Character> {
  var found = Set<Character>()
  for word in unicode.words(text) {
    if read_codes(word) is some(ranges) {
      for range in ranges { found.extend(range) }
    } else {
      check_is_literal(word)
      for cluster in clusters(word) { found.extend(characters_of(cluster)) }
    }

    if found.size > max_characters { fail Problem.too_many }
  }

  found
}

// Reads a language's list, in which an accent belongs to the letter before it.
pub fn read_letters(text: Str) -> List<Letter> {
  var found = Set<Letter>(), previous: Text? = none
  for word in unicode.words(text) {
    if read_joined_codes(word) is some(letter) {
      found.add(unicode.nfc(letter))
      previous = letter
    } else if read_language_codes(word) is some(ranges) {
      for range in ranges {
        if range is [character] and previous is some(letter) { check_is_apart(letter, character) }
        for character in range { found.add(unicode.nfc(character)) }
        previous = range.last()
      }
    } else {
      // Alphabets often list pairs such as sh and ng, which would be taken for glyphs' names.
      if without_last_comma(word).char_count() > 2 { check_is_literal(word) }
      typed = clusters(word)
      for cluster in typed { found.add(unicode.nfc(cluster)) }
      previous = typed.last()
    }

    if found.size > max_characters { fail Problem.too_many }
  }

  found.into_list()
}

// A sign is allowed only as the dash of a span or a range that can be read.
fn read_language_codes(word: Str) -> List<List<Character>>? {
  ranges = read_codes(word, skips_unassigned: true) catch problem {
    if problem is :bad_code(_) { check_has_no_sign(word) }
    fail problem
  }

  if ranges is none { check_has_no_sign(word) }
  ranges
}

// Taking "а - я" or "[a b]" as it's spelled would ask for the wrong letters.
fn check_has_no_sign(word: Str) {
  for char in word.chars {
    if is_sign(char) { fail Problem.stray_sign(word, char) }
  }
}

// Whether people use it to write a span or a set.
fn is_sign(char: Char) -> Bool {
  unicode.category(char) == :dash_punctuation
    or other_dashes.contains("{char}")
    or brackets_and_braces.contains("{char}")
}

// Reads one letter that's given as the codes of its parts, as in U+E000+U+0301.
fn read_joined_codes(word: Str) -> Text? {
  var letter = ""
  for digits in (try without_last_comma(word).strip_prefix("U+")).split_text("+U+") {
    letter.push_char(try Char.of(u32(try read_hex(digits))))
  }

  if letter.char_count() > 1 and clusters(letter) == [letter] { letter } else { none }
}

// "U+025B U+0301" may be one letter or two. Taking it for two would ask for no positioning.
fn check_is_apart(previous: Str, coded: Character) {
  (base, char) = (first_char(previous), first_char(coded))
  may_be_letter = unicode.is_letter(base) or unicode.category(base) is :private_use | :unassigned
  if may_be_letter and is_visible(base) and is_visible_accent(char) {
    fail Problem.loose_accent(previous, coded)
  }
}

// Writes a language's letters for `read_letters` to read back.
pub fn write_letters(letters: [Letter]) -> Text {
  letters
    .map(it => if is_sign(first_char(it)) { joined_codes(it) } else { display_letter(it) })
    .join(" ")
}

// Splits a word into letters, just as an enquiry's text is split: each visible character takes the
// visible accents after it. A dotted circle under an accent is dropped, and so is a comma that
// separates.
fn clusters(word: Str) -> List<Text> {
  var found = List<Text>(), takes_accents = false, takes_separator = false
  for char in word.chars {
    if takes_separator and char == ',' {
      takes_accents = false
    } else if takes_accents and is_visible_accent(char) {
      edit last = found[found.size - 1]
      if last == dotted_circle { last.clear() }
      last.push_char(char)
    } else {
      found.push("{char}")
      takes_accents = is_visible(char)
    }

    takes_separator = unicode.is_letter(char) or is_accent(char) or unicode.is_digit(char)
  }

  found
}

// Returns the characters of each range in a word, or none if it isn't a span or a code. CSS puts
// commas between its ranges. A code that's given alone is never skipped.
fn read_codes(word: Str, skips_unassigned: Bool = false) -> List<List<Character>>? {
  if span_as_codes(word) is some(codes) {
    return read_codes(codes, skips_unassigned: skips_unassigned)
  }

  if without_prefix(word) is none { return none }
  var ranges = List<List<Character>>(), total = 0
  for range in without_last_comma(word).split(',') {
    // A comma that follows another is a character.
    if range.is_empty() {
      ranges.push([","])
      continue
    }

    (first, last) = read_range(range) else fail Problem.bad_code(word)
    var codes = List<u32>()
    for code in first..=(last else first) {
      if skips_unassigned and last is not none and is_unassigned(u32(code)) { continue }
      codes.push(u32(code))
      total += 1
      if total > max_characters { fail Problem.too_many }
    }

    var found = List<Character>()
    for code in codes {
      char = Char.of(code) else fail Problem.bad_code(word)
      found.push("{char}")
    }

    ranges.push(found)
  }

  ranges
}

fn is_unassigned(code: u32) -> Bool {
  Char.of(code) is some(char) and unicode.category(char) == :unassigned
}

// Reading "a-z" as three characters would leave a language asking for far too little.
fn span_as_codes(word: Str) -> Text? {
  [from, "-" | "–", to] = characters_of(without_last_comma(word)) else return none
  (first, last) = (first_char(from), first_char(to))
  is_span = first < last
    and unicode.category(first) == unicode.category(last)
    and (unicode.is_letter(first) or unicode.is_digit(first))
  if is_span { "{code_of(first)}-{code_of(last)}" } else { none }
}

// A code that's given alone has no last one.
fn read_range(range: Str) -> (Int, Int?)? {
  (from, to) = (try without_prefix(range)).replace("..", "-").replace("–", "-").cut('-')
  first = try read_hex(from)
  end = to else return (first, none)
  last = try read_hex(without_prefix(end) else end)
  if first <= last { (first, last) } else { none }
}

fn read_hex(digits: Str) -> Int? {
  if digits.size > 6 { none } else { digits.parse_digits(16) }
}

fn without_last_comma(word: Str) -> Str { word.strip_suffix(",") else word }

fn without_prefix(word: Str) -> Str? {
  word.strip_prefix(try code_prefixes.first_where(prefix => word.starts_with(prefix)))
}

// Fails if a word that's about to be read character by character has a code, a span or a name in
// it, since the list would then quietly lack what those stand for.
fn check_is_literal(word: Str) {
  if code_prefixes.any(prefix => word.contains(prefix)) { fail Problem.bad_code(word) }
  for item in unicode.split_where(word, char => separators.contains("{char}")) {
    if is_bare_number(item) { fail Problem.bare_number(item.strip_prefix("u") else item) }
    if is_glyph_name(item) { fail Problem.glyph_name(item) }
    if has_span(item) { fail Problem.bad_span(word) }
  }
}

fn has_span(item: Str) -> Bool {
  chars = clusters(item.replace("...", "…").replace("..", "…")).map(it => first_char(it))
  for at in 2..chars.size {
    (first, last) = (chars[at - 2], chars[at])
    are_alike = (unicode.is_letter(first) and unicode.is_letter(last))
      or (unicode.is_digit(first) and unicode.is_digit(last))
    if are_alike and chars[at - 1] is '-' | '–' | '—' | '…' { return true }
  }

  false
}

// "Aacute" mustn't be read as A, a, c, u, t and e. A run of characters is nearly always in
// alphabetical order or a whole alphabet long, and a name is nearly never either.
fn is_glyph_name(name: Str) -> Bool {
  small = name.bytes.filter(byte => byte is 'a'..='z')
  is_wordlike = name.bytes.all(byte => byte is 'a'..='z' | 'A'..='Z' | '.' | '_' | '-')
  is_wordlike and name.size < 26 and small != small.sorted()
}

// Digits that are in order, as 1234 are, are more likely to be meant as characters.
fn is_bare_number(item: Str) -> Bool {
  (first, _) = (item.strip_prefix("u") else item).cut('-')
  is_hex = first.size == 4 and first[0].is_digit() and first.parse_digits(16) is not none
  is_hex and (first.starts_with("0") or first.bytes != first.bytes.sorted())
}
