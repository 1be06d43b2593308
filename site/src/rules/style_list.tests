fn listed(text: Str) -> List<Character> { read(text).into_list() }

test "characters may be run together, spaced out or given by code" {
  expect listed("abc  d\ne\tő a") == ["a", "b", "c", "d", "e", "ő"]
  expect listed("U+0151 u+41 0x42 uni0043") == ["ő", "A", "B", "C"]
  expect listed("U+0041-0043, U+61..U+62,U+20") == ["A", "B", "C", "a", "b", " "]
  expect listed(" \n").is_empty()
}

test "a font that has e and an acute doesn't have é" {
  expect listed("e\u{301}") == ["e", "\u{301}"]
}

test "a dotted circle is a character unless it carries an accent" {
  expect listed("◌\u{301}◌\u{300}") == ["\u{301}", "\u{300}"]
  expect listed("◌ a") == ["◌", "a"]
}

test "a bad code is refused" {
  word = each("U+", "U+12G4", "U+0050-0041", "U+D800", "U+110000", "U+41-")
  expect listed("a {word}") fails Problem.bad_code(_)
}

test "names and bare numbers aren't mistaken for characters" {
  expect listed("A Aacute") fails Problem.glyph_name("Aacute")
  expect listed("/exclam/comma /eth") fails Problem.glyph_name(_)
  expect listed("00E9") fails Problem.bare_number("00E9")
  expect listed("0020-007E,") fails Problem.bare_number(_)
  expect listed("AaBbCc 0123456789 qwertyuiopasdfghjklzxcvbnm").size == 39
}

test "a list may be as long as a font allows, and no longer" {
  expect listed("U+10000-1FFFE").size == 65_535
  expect listed("U+10000-1FFFE a") fails Problem.too_many
  expect listed("U+10000-10FFFF") fails Problem.too_many
}

test "any characters read back as they were written" (chars: List<Char>) {
  characters = Set<Character>.of(chars.map(char => "{char}"))
  expect read(write(characters.keys())) == characters
}
