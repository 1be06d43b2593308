// What a style's list (style_list.stet) and a language's (language_list.stet) have in common. A
// list is characters, run together or spaced out, spans such as a-z, and codes such as U+0151,
// U+0020-007E or uni0151. A comma straight after a letter, an accent, a digit, a span or a code
// only separates, and any other is a character.
import unicode
import ./letters { Character, characters_of, first_char, is_accent, is_visible, is_visible_accent }
import ./notation { code_of, display_letter, dotted_circle }

// An OpenType font has room for no more glyphs than this.
pub const max_characters = 65_535

const code_prefixes = ["U+", "u+", "0x", "uni"]

// What other tools put between the items of a list, or round them.
const separators = `,;/|\"'()[]{}`

// Only a language's list can have a `stray_sign` or a `loose_accent`.
pub type Problem =
  | bad_code(Text)
  | bad_span(Text)
  | stray_sign(Text, Char)
  | glyph_name(Text)
  | bare_number(Text)
  | loose_accent(Text, Character)
  | too_many

pub fn Problem.message(self) -> Text {
  match self {
    :bad_code(word) => "“{word}” isn't a code like U+0151, or a range like U+0020-007E."
    :bad_span(word) => "“{word}” isn't one span like a-z or A-Z. Put spaces between spans, or around a dash that's a character."
    :stray_sign(word, sign) => "“{word}” isn't a letter or one span. Write a span like a-z or U+0430-044F, with no brackets or spaces in it, and a space before the next. If the language really needs “{sign}”, give its code, {code_of(sign)}."
    :glyph_name(word) => "“{word}” looks like a glyph's name. Paste the characters or their codes, or put spaces between these letters."
    :bare_number(word) =>
      "“{word}” looks like a code. Write U+{word}, or put spaces between these digits."
    :loose_accent(letter, accent) => "{code_of(first_char(accent))} is an accent. Write {display_letter("{letter}{accent}")} if it goes on the letter before it, or {display_letter(accent)} if it's needed by itself."
    :too_many =>
      "That's more than the {max_characters.with_commas()} characters that a font can hold."
  }
}

// A word that's a span or codes has the characters of each of its ranges, since CSS puts commas
// between several. Any other is to be taken as it's spelled.
pub type Word = ranges(List<List<Character>>) | bad_code(Text) | spelled

// A span or a range has just the characters that `keeps` allows. A code that's given alone always
// counts.
pub fn read_word(word: Str, keeps: fn(Char) -> Bool) -> Word {
  if read_span(word) is some((first, last)) {
    span = Range { first: Int(first), last: Int(last) }
    characters = span.characters(keeps, max_characters)
      else return :bad_code("{code_of(first)}-{code_of(last)}")
    return :ranges([characters])
  }

  if without_prefix(word) is none { return :spelled }
  var ranges = List<List<Character>>(), room = max_characters
  for item in without_last_comma(word).split(',') {
    // A comma that follows another is a character.
    if item.is_empty() {
      ranges.push([","])
      continue
    }

    range = read_range(item) else return :bad_code(word)
    characters = range.characters(keeps, room) else return :bad_code(word)
    room -= characters.size
    ranges.push(characters)
  }

  :ranges(ranges)
}

// Reading "a-z" as three characters would leave a language asking for far too little.
fn read_span(word: Str) -> (Char, Char)? {
  [from, "-" | "–", to] = characters_of(without_last_comma(word)) else return none
  (first, last) = (first_char(from), first_char(to))
  is_span = first < last
    and unicode.category(first) == unicode.category(last)
    and (unicode.is_letter(first) or unicode.is_digit(first))
  if is_span { (first, last) } else { none }
}

// A code that's given alone has no last one.
data Range { first: Int, last: Int? }

fn read_range(item: Str) -> Range? {
  (from, to) = (try without_prefix(item)).replace("..", "-").replace("–", "-").cut('-')
  first = try read_hex(from)
  end = to else return Range { first, last: none }
  last = try read_hex(without_prefix(end) else end)
  if first <= last { Range { first, last } } else { none }
}

// Fails if there are more than `room`, or else returns none if some code can't be a character.
fn Range.characters(self, keeps: fn(Char) -> Bool, room: Int) -> List<Character>? {
  var codes = List<u32>()
  for code in @first..=(@last else @first) {
    if @last is not none and Char.of(u32(code)) is some(char) and not keeps(char) { continue }
    codes.push(u32(code))
    if codes.size > room { fail Problem.too_many }
  }

  var found = List<Character>()
  for code in codes { found.push("{try Char.of(code)}") }
  found
}

pub fn read_hex(digits: Str) -> Int? {
  if digits.size > 6 { none } else { digits.parse_digits(16) }
}

pub fn without_last_comma(word: Str) -> Str { word.strip_suffix(",") else word }

fn without_prefix(word: Str) -> Str? {
  word.strip_prefix(try code_prefixes.first_where(prefix => word.starts_with(prefix)))
}

// Splits a word into letters, just as an enquiry's text is split: each visible character takes the
// visible accents after it. A dotted circle under an accent is dropped, and so is a comma that
// separates.
pub fn clusters(word: Str) -> List<Text> {
  var found = List<Text>(), takes_accents = false, takes_separator = false
  for char in word.chars {
    if takes_separator and char == ',' {
      takes_accents = false
    } else if takes_accents and is_visible_accent(char) {
      edit last = found[found.size - 1]
      if last == dotted_circle { last.clear() }
      last.push_char(char)
    } else {
      found.push("{char}")
      takes_accents = is_visible(char)
    }

    takes_separator = unicode.is_letter(char) or is_accent(char) or unicode.is_digit(char)
  }

  found
}

// Fails if a word that's about to be read character by character has a code, a span or a name in
// it, since the list would then quietly lack what those stand for.
pub fn check_is_literal(word: Str) {
  if code_prefixes.any(prefix => word.contains(prefix)) { fail Problem.bad_code(word) }
  for item in unicode.split_where(word, char => separators.contains("{char}")) {
    if is_bare_number(item) { fail Problem.bare_number(item.strip_prefix("u") else item) }
    if is_glyph_name(item) { fail Problem.glyph_name(item) }
    if has_span(item) { fail Problem.bad_span(word) }
  }
}

fn has_span(item: Str) -> Bool {
  chars = clusters(item.replace("...", "…").replace("..", "…")).map(it => first_char(it))
  for at in 2..chars.size {
    (first, last) = (chars[at - 2], chars[at])
    are_alike = (unicode.is_letter(first) and unicode.is_letter(last))
      or (unicode.is_digit(first) and unicode.is_digit(last))
    if are_alike and chars[at - 1] is '-' | '–' | '—' | '…' { return true }
  }

  false
}

// "Aacute" mustn't be read as A, a, c, u, t and e. A run of characters is nearly always in
// alphabetical order or a whole alphabet long, and a name is nearly never either.
fn is_glyph_name(name: Str) -> Bool {
  small = name.bytes.filter(byte => byte is 'a'..='z')
  is_wordlike = name.bytes.all(byte => byte is 'a'..='z' | 'A'..='Z' | '.' | '_' | '-')
  is_wordlike and name.size < 26 and small != small.sorted()
}

// Digits that are in order, as 1234 are, are more likely to be meant as characters.
fn is_bare_number(item: Str) -> Bool {
  (first, _) = (item.strip_prefix("u") else item).cut('-')
  is_hex = first.size == 4 and first[0].is_digit() and first.parse_digits(16) is not none
  is_hex and (first.starts_with("0") or first.bytes != first.bytes.sorted())
}
