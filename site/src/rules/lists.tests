import ./notation { display_spaced }
import ./prose { letters_in }

fn read(text: Str) -> List<Character> { read_characters(text).into_list() }

test "characters may be run together, spaced out or given by code" {
  expect read("abc  d\ne\tő a") == ["a", "b", "c", "d", "e", "ő"]
  expect read("U+0151 u+41 0x42 uni0043") == ["ő", "A", "B", "C"]
  expect read("U+0041-0043, U+61..U+62,U+20") == ["A", "B", "C", "a", "b", " "]
  expect read(" \n").is_empty()
}

test "a span stands for all that's in it, and other hyphens are just characters" {
  expect read("A-C, 0–2 а-в") == ["A", "B", "C", "0", "1", "2", "а", "б", "в"]
  expect read_letters("a-z").size == 26
  expect read(",-.") == [",", "-", "."]
  expect read("+,-.") == ["+", ",", "-", "."]
  expect read("A - z") == ["A", "-", "z"]
  expect read("A-z") fails Problem.bad_span("A-z")
}

test "a font that has e and an acute doesn't have é" { expect read("e\u{301}") == ["e", "\u{301}"] }

test "a dotted circle is a character unless it carries an accent" {
  expect read("◌\u{301}◌\u{300}") == ["\u{301}", "\u{300}"]
  expect read("◌ a") == ["◌", "a"]
}

test "a bad code is refused" {
  word = each("U+", "U+12G4", "U+0050-0041", "U+D800", "U+110000", "U+41-")
  expect read("a {word}") fails Problem.bad_code(_)
}

test "names and bare numbers aren't mistaken for characters" {
  expect read("A Aacute") fails Problem.glyph_name("Aacute")
  expect read("/exclam/comma /eth") fails Problem.glyph_name(_)
  expect read("00E9") fails Problem.bare_number("00E9")
  expect read("0020-007E,") fails Problem.bare_number(_)
  expect read("AaBbCc 0123456789 qwertyuiopasdfghjklzxcvbnm").size == 39
}

test "a list may be as long as a font allows, and no longer" {
  expect read("U+10000-1FFFE").size == 65_535
  expect read("U+10000-1FFFE a") fails Problem.too_many
  expect read("U+10000-10FFFF") fails Problem.too_many
}

test "a language's letters are composed, however they were typed" {
  expect read_letters("e\u{301} é U+00E9") == ["é"]
  expect read_letters("e\u{301}\u{323}ɛ\u{303}ch") == ["ẹ\u{301}", "ɛ\u{303}", "c", "h"]
}

test "any characters read back as they were written" (chars: List<Char>) {
  characters = Set<Character>.of(chars.map(char => "{char}"))
  expect read_characters(display_spaced(characters.keys())) == characters
}

test "any letters read back as they were written" (chars: List<Char>) {
  letters = read_letters(chars.map(char => "{char}").join("")) catch _ { return }
  expect read_letters(write_letters(letters)) == letters
}

test "spans that are run together aren't read as their ends" {
  list = each("a-z,A-Z", "а-яА-Я", "А-я", "[a-z ä]")
  expect read(list) fails Problem.bad_span(_)
  expect read_letters(list) fails Problem.stray_sign(_, _)
}

test "names and codes aren't read as their spelling, in a language or between separators" {
  expect read_letters(each("a-z aacute", "a-z 0151", "ä,U+00DF")) fails _
  expect read(each("/A/Aacute/Abreve", "Aacute,Abreve,Acircumflex,Adieresis", "1E9E")) fails _
}

test "a font's characters can all be run together, and an alphabet can list its digraphs" {
  characters = read("U+0021-007E U+00A1-017F")
  expect read(characters.join("")) == characters
  expect read_letters(each("sh ng dž ch", "sh, ng, dž, ch")) == ["s", "h", "n", "g", "d", "ž", "c"]
}

// Ways that people write part of a list, with the characters that they mean by each.
const spellings = [
  ("ő", "ő"), ("äöü", "äöü"), ("p-s", "pqrs"), ("К–Н", "КЛМН"), ("α—δ", "αβγδ"), ("Ю-б", "ЮЯаб"),
  ("5..8", "5678"), ("U+0151", "ő"), ("u+e9", "é"), ("U+0104-0106", "ĄąĆ"), ("0x142", "ł"),
  ("uni0219", "ș"), ("u1E9E", "ẞ"), ("\\u00F1", "ñ"), ("00DF", "ß"), ("1EB9", "ẹ"),
  ("Aacute", "Á"), ("germandbls", "ß"), ("eth", "ð"),
]

test "however a list is written, it's refused or has all that was meant" (
  picks: [u8; 3],
  count: u8,
) {
  separator = each(" ", ",", ", ", ";", "/", "|", "\",\"")
  (opening, closing) = each(("", ""), ("[", "]"))
  items = picks[..1 + Int(count) % 3].map(pick => spellings[Int(pick) % spellings.size])
  text = "{opening}{items.map(it => it.0).join(separator)}{closing}"
  is_language = each(false, true)
  found = (if is_language { read_letters(text).join("") } else { read(text).join("") }) catch _ {
    return
  }

  for meant in items.flat_map(it => characters_of(it.1)) { expect found.contains(meant) }
}

// All that Unicode calls a dash or a hyphen, other tildes and minuses, and any other width of
// those.
fn span_signs() -> List<Char> {
  dashes = unicode.property_ranges("Dash") else panic("Unicode has dashes")
  chars_where(
    char => dashes.chunks(2).any(range => range[0] <= Int(char) <= range[1])
      or "~˜˷∼∽ⸯ\u{AD}⁃˗➖".contains(unicode.nfkc("{char}"))
      or char == '˜'
  )
}

fn chars_where(is_wanted: fn(Char) -> Bool) -> List<Char> {
  var found = List<Char>()
  for code in 0..0x20000 {
    if Char.of(u32(code)) is some(char) and is_wanted(char) { found.push(char) }
  }

  found
}

test "however a language's span is written, it's refused or has just what was meant" {
  (from, to, meant) =
    each(("а", "г", "абвг"), ("가", "갃", "가각갂갃"), ("U+0430", "U+0433", "абвг"))
  for sign in span_signs() {
    for between in ["{sign}", " {sign} ", "{sign} ", " {sign}", "{sign}{sign}"] {
      letters = read_letters("{from}{between}{to}") catch problem {
        expect problem.message().contains("Write a span")
        continue
      }

      expect letters.join("") == meant
    }
  }
}

test "no square bracket or brace round a language's letters is taken for one of them" {
  for bracket in chars_where(
    char => "[]\{}⁅⁆⟦⟧〚〛⦃⦄\u{2774}\u{2775}".contains(unicode.nfkc("{char}"))
  ) {
    for text in ["{bracket}a č", "a {bracket} č", "a ch{bracket}", "{bracket}U+0061"] {
      expect read_letters(text) fails _
    }
  }
}

test "a language can still have any letter or accent, and other punctuation, as it's typed" {
  for char in chars_where(
    char => unicode.is_letter(char) or is_accent(char) or "·’«»¡¿()'.".contains("{char}")
  ) {
    if char != 'ⸯ' { expect read_letters("{char}") == [unicode.nfc("{char}")] }
  }
}

test "a language's range has just the codes that Unicode has assigned, and a style's has all" {
  assigned = unicode.property_ranges("Assigned") else panic("Unicode has characters")
  (first, last) = each(
    (0x20, 0xD7FF),
    (0xE000, 0x1CFFF),
    (0x1D000, 0x23FFF),
    (0xE0000, 0xEFFFE),
    (0x10FF00, 0x10FFFF),
    (0x3A2, 0x3A2),
  )
  var meant = Set<Letter>()
  for range in assigned.chunks(2) {
    for code in max(first, range[0])..=min(last, range[1]) {
      meant.add(unicode.nfc("{Char.of(u32(code)) else panic("it's a character")}"))
    }
  }

  list = "U+{first.hex(4)}-{last.hex(4)}"
  expect read_letters(list) == meant.keys()
  expect read(list).size == last - first + 1
}

test "an unassigned code counts in a language if it's given alone, and a skipped one takes no room" {
  expect read_letters("U+0391-03A9,U+03A2").size == 25
  expect read_letters("U+40000-DFFFF a") == ["a"]
  expect read_letters("U+F0000-10FFFF") fails Problem.too_many
}

test "a combination that's given by its codes isn't read as two letters" {
  expect read_letters(
    each("U+025B U+0301", "U+025B,U+0301", "ɛ U+0301")
  ) fails Problem.loose_accent("ɛ", "\u{301}")
  expect read_letters(each("U+E000 U+0301", "\u{E000} U+0301")) fails Problem.loose_accent(
    "\u{E000}",
    "\u{301}",
  )
}

test "codes that are joined by a plus are one letter, in a language's list alone" {
  expect read_letters("U+E000+U+0301, U+0065+U+0301") == ["\u{E000}\u{301}", "é"]
  expect read_letters(
    each("U+0061+U+0062", "U+0061+U+002C", "U+25CC+U+0301", "U+0020+U+0301")
  ) fails Problem.bad_code(_)
  expect read("U+E000+U+0301") fails Problem.bad_code(_)
  expect Problem.loose_accent("\u{E000}", "\u{301}").message().contains("Write U+E000+U+0301 if")
}

test "a language can still ask for an accent by itself" {
  expect read_letters("ɛ ◌\u{301}") == ["ɛ", "\u{301}"]
  expect read_letters("ɛ U+0300-0301") == ["ɛ", "\u{300}", "\u{301}"]
}

fn spelled(char: Char, way: Int) -> Text {
  digits = Int(char).hex(4)
  ["{char}", "U+{digits}", "uni{digits}", "0x{digits}"][way]
}

test "however a combination is entered, its loose parts never satisfy the language" {
  (base, accent) = each(('ɛ', '\u{301}'), ('e', '\u{323}'), ('и', '\u{300}'), ('ש', '\u{5C1}'))
  way = each(0..4)
  separator = if way == 0 { "" } else { each("", " ", ",", ", ", "\n") }
  text = "{spelled(base, each(0..4))}{separator}{spelled(accent, way)}"
  letters = read_letters(text) catch _ { return }
  expect letters.has(unicode.nfc("{base}{accent}"))
}

// The two are read by different code, and a customer's words mustn't ask for more than their
// language does.
test "a character with accents typed after it is the same letters in a list as in a text" {
  accents = each("\u{301}", "\u{323}\u{302}")
  for code in 0x20..0x110000 {
    // The planes past the second are each much the same throughout.
    if code >= 0x20000 and code % 97 != 0 { continue }
    char = Char.of(u32(code)) else continue
    if "{char}" == dotted_circle or is_sign(char) { continue }
    typed = "{char}{accents}"
    letters = read_letters(typed)

    // A list keeps the invisible characters that a text ignores.
    expect letters.filter(it => not letters_in(it).is_empty()) == letters_in(typed)
  }
}

test "a comma after a letter, accent, digit, span or code only separates, in either kind of list" {
  (list, size, has_comma) = each(
    ("a, b, č", 3, false),
    ("a,b,č", 3, false),
    ("a-z, ä, ö", 28, false),
    ("1,2, ◌\u{301}, U+0151,", 4, false),
    ("a b ,", 3, true),
    ("a b U+002C", 3, true),
    ("+,*.", 4, true),
    ("a,,b", 3, true),
    ("U+0061,,U+0062", 3, true),
  )
  expect read(list).size == size and read(list).has(",") == has_comma
  expect read_letters(list).size == size and read_letters(list).has(",") == has_comma
}

test "an accent doesn't reach across a comma to the letter before it" {
  expect read_letters("e,\u{301}") == ["e", "\u{301}"]
}

// An item of a list, the characters that it stands for, and whether a comma after it only
// separates.
const list_items = [
  ("a", "a", true), ("č", "č", true), ("Ж", "Ж", true), ("ʻ", "ʻ", true), ("7", "7", true),
  ("٣", "٣", true), ("◌\u{301}", "\u{301}", true), ("p-s", "pqrs", true), ("0–2", "012", true),
  ("U+0151", "ő", true), ("U+0021-0023", "!\"#", true), ("0x2B", "+", true), ("U+002C", ",", true),
  ("+", "+", false), ("€", "€", false), ("’", "’", false), (",", ",", false),
]

test "a list with commas has just what was meant, unless it's refused for lack of a space" (
  picks: [(u8, u8); 4],
  count: u8,
) {
  var text = "", meant = Set<Text>(), is_spaced = true
  for (pick, ending) in picks[..1 + Int(count) % 4] {
    (item, characters, takes_separator) = list_items[Int(pick) % list_items.size]
    after = [" ", "\n", ", ", ",", " , ", ",, "][Int(ending) % 6]
    text.add("{item}{after}")
    meant.add_all(Set<Text>.of(characters_of(characters).map(it => Text(it))))
    separating = if takes_separator and after.starts_with(",") { 1 } else { 0 }
    if after.bytes.count(byte => byte == ',') > separating { meant.add(",") }
    if after is "," | ",, " { is_spaced = false }
  }

  is_language = each(false, true)
  found = (if is_language { read_letters(text).join("") } else { read(text).join("") }) catch _ {
    expect not is_spaced
    return
  }

  expect Set<Text>.of(characters_of(found).map(it => Text(it))) == meant
}
