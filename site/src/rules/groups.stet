// Sorts characters into the groups that a type designer thinks in.
import unicode
import ./letters { Character, first_char, is_accent }

pub data Group { key name: Text, characters: List<Character> }

// The groups come in the order of their first characters, with those that aren't letters last.
pub fn grouped(characters: Set<Character>) -> List<Group> {
  var by_name = Map<Text, List<Character>>()
  for character in characters.keys().sorted() {
    by_name.get_or_insert(group_name(first_char(character)), []).push(character)
  }

  by_name
    .map((name, members) => Group { name, characters: members })
    .sorted_by(group => not unicode.is_letter(first_char(group.characters[0])))
}

fn group_name(char: Char) -> Text {
  if is_accent(char) { return "Separate accents" }
  script = unicode.script(char)
  if not unicode.is_letter(char) or script == :common { return "Figures, punctuation and symbols" }
  if script == :latin { return latin_block(Int(char)) }
  words = script.name.split('_').list()
  words.map(word => "{word[..1].upper_ascii()}{word[1..]}").join(" ")
}

table latin_block(code: Int) -> Str {
  0..=0x7F      => "Basic Latin"
  0x80..=0xFF   => "Latin-1"
  0x100..=0x17F => "Latin Extended-A"
  else          => "Other Latin"
}

test "each character is in one group, and letters come first" {
  groups = grouped(Set.of(["ж", "1", "ș", "é", "\u{301}", "b", "α", "ő", "a", "ʻ"]))
  expect groups.map(it => "{it.name}: {it.characters.join(" ")}") == [
    "Basic Latin: a b",
    "Latin-1: é",
    "Latin Extended-A: ő",
    "Other Latin: ș",
    "Greek: α",
    "Cyrillic: ж",
    "Figures, punctuation and symbols: 1 ʻ",
    "Separate accents: \u{301}",
  ]
}
