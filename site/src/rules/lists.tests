import ./language_list
import ./letters { Letter }
import ./style_list

fn read_characters(text: Str) -> List<Character> { style_list.read(text).into_list() }

test "a span stands for all that's in it, and other hyphens are just characters" {
  expect read_characters("A-C, 0–2 а-в") == ["A", "B", "C", "0", "1", "2", "а", "б", "в"]
  expect language_list.read("a-z").size == 26
  expect read_characters(",-.") == [",", "-", "."]
  expect read_characters("+,-.") == ["+", ",", "-", "."]
  expect read_characters("A - z") == ["A", "-", "z"]
  expect read_characters("A-z") fails Problem.bad_span("A-z")
}

test "spans that are run together aren't read as their ends" {
  list = each("a-z,A-Z", "а-яА-Я", "А-я", "[a-z ä]")
  expect read_characters(list) fails Problem.bad_span(_)
  expect language_list.read(list) fails Problem.stray_sign(_, _)
}

test "names and codes aren't read as their spelling, in a language or between separators" {
  expect language_list.read(each("a-z aacute", "a-z 0151", "ä,U+00DF")) fails _
  expect read_characters(
    each("/A/Aacute/Abreve", "Aacute,Abreve,Acircumflex,Adieresis", "1E9E")
  ) fails _
}

test "a font's characters can all be run together, and an alphabet can list its digraphs" {
  characters = read_characters("U+0021-007E U+00A1-017F")
  expect read_characters(characters.join("")) == characters
  expect language_list.read(each("sh ng dž ch", "sh, ng, dž, ch"))
    == ["s", "h", "n", "g", "d", "ž", "c"]
}

// Ways that people write part of a list, with the characters that they mean by each.
const spellings = [
  ("ő", "ő"), ("äöü", "äöü"), ("p-s", "pqrs"), ("К–Н", "КЛМН"), ("α—δ", "αβγδ"), ("Ю-б", "ЮЯаб"),
  ("5..8", "5678"), ("U+0151", "ő"), ("u+e9", "é"), ("U+0104-0106", "ĄąĆ"), ("0x142", "ł"),
  ("uni0219", "ș"), ("u1E9E", "ẞ"), ("\\u00F1", "ñ"), ("00DF", "ß"), ("1EB9", "ẹ"),
  ("Aacute", "Á"), ("germandbls", "ß"), ("eth", "ð"),
]

test "however a list is written, it's refused or has all that was meant" (
  picks: [u8; 3],
  count: u8,
) {
  separator = each(" ", ",", ", ", ";", "/", "|", "\",\"")
  (opening, closing) = each(("", ""), ("[", "]"))
  items = picks[..1 + Int(count) % 3].map(pick => spellings[Int(pick) % spellings.size])
  text = "{opening}{items.map(it => it.0).join(separator)}{closing}"
  is_language = each(false, true)
  found = (if is_language {
    language_list.read(text).join("")
  } else {
    read_characters(text).join("")
  }) catch _ {
    return
  }

  for meant in items.flat_map(it => characters_of(it.1)) { expect found.contains(meant) }
}

test "a language's range has just the codes that Unicode has assigned, and a style's has all" {
  assigned = unicode.property_ranges("Assigned") else panic("Unicode has characters")
  (first, last) = each(
    (0x20, 0xD7FF),
    (0xE000, 0x1CFFF),
    (0x1D000, 0x23FFF),
    (0xE0000, 0xEFFFE),
    (0x10FF00, 0x10FFFF),
    (0x3A2, 0x3A2),
  )
  var meant = Set<Letter>()
  for range in assigned.chunks(2) {
    for code in max(first, range[0])..=min(last, range[1]) {
      meant.add(unicode.nfc("{Char.of(u32(code)) else panic("it's a character")}"))
    }
  }

  list = "U+{first.hex(4)}-{last.hex(4)}"
  expect language_list.read(list) == meant.keys()
  expect read_characters(list).size == last - first + 1
}

test "codes that are joined by a plus are one letter, in a language's list alone" {
  expect language_list.read("U+E000+U+0301, U+0065+U+0301") == ["\u{E000}\u{301}", "é"]
  expect language_list.read(
    each("U+0061+U+0062", "U+0061+U+002C", "U+25CC+U+0301", "U+0020+U+0301")
  ) fails Problem.bad_code(_)
  expect read_characters("U+E000+U+0301") fails Problem.bad_code(_)
  expect Problem.loose_accent("\u{E000}", "\u{301}").message().contains("Write U+E000+U+0301 if")
}

test "a comma after a letter, accent, digit, span or code only separates, in either kind of list" {
  (list, size, has_comma) = each(
    ("a, b, č", 3, false),
    ("a,b,č", 3, false),
    ("a-z, ä, ö", 28, false),
    ("1,2, ◌\u{301}, U+0151,", 4, false),
    ("a b ,", 3, true),
    ("a b U+002C", 3, true),
    ("+,*.", 4, true),
    ("a,,b", 3, true),
    ("U+0061,,U+0062", 3, true),
  )
  expect read_characters(list).size == size and read_characters(list).has(",") == has_comma
  expect language_list.read(list).size == size and language_list.read(list).has(",") == has_comma
}

// An item of a list, the characters that it stands for, and whether a comma after it only
// separates.
const list_items = [
  ("a", "a", true), ("č", "č", true), ("Ж", "Ж", true), ("ʻ", "ʻ", true), ("7", "7", true),
  ("٣", "٣", true), ("◌\u{301}", "\u{301}", true), ("p-s", "pqrs", true), ("0–2", "012", true),
  ("U+0151", "ő", true), ("U+0021-0023", "!\"#", true), ("0x2B", "+", true), ("U+002C", ",", true),
  ("+", "+", false), ("€", "€", false), ("’", "’", false), (",", ",", false),
]

test "a list with commas has just what was meant, unless it's refused for lack of a space" (
  picks: [(u8, u8); 4],
  count: u8,
) {
  var text = "", meant = Set<Text>(), is_spaced = true
  for (pick, ending) in picks[..1 + Int(count) % 4] {
    (item, characters, takes_separator) = list_items[Int(pick) % list_items.size]
    after = [" ", "\n", ", ", ",", " , ", ",, "][Int(ending) % 6]
    text.add("{item}{after}")
    meant.add_all(Set<Text>.of(characters_of(characters).map(it => Text(it))))
    separating = if takes_separator and after.starts_with(",") { 1 } else { 0 }
    if after.bytes.count(byte => byte == ',') > separating { meant.add(",") }
    if after is "," | ",, " { is_spaced = false }
  }

  is_language = each(false, true)
  found = (if is_language {
    language_list.read(text).join("")
  } else {
    read_characters(text).join("")
  }) catch _ {
    expect not is_spaced
    return
  }

  expect Set<Text>.of(characters_of(found).map(it => Text(it))) == meant
}
