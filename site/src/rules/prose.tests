import ./helpers { acute }
import ./notation { display_spaced }

test "spans, codes, commas and words are taken as spelled, and no capital is added" {
  expect letters_in("Łódź, a-z U+0151")
    == ["Ł", "ó", "d", "ź", ",", "a", "-", "z", "U", "+", "0", "1", "5"]
  expect letters_in("Aacute 00E9").join("") == "Aacute0E9"
  expect letters_in("◌{acute}") == ["◌{acute}"]
}

test "a letter is the same whether it's typed composed or apart" {
  expect letters_in("Ło{acute}dz{acute} ó") == ["Ł", "ó", "d", "ź"]
  expect letters_in("O\u{300}\u{323} Ò\u{323} Ọ\u{300}") == ["Ọ\u{300}"]
  expect letters_in("\u{1112}\u{1161}\u{11AB} 한") == ["한"]
}

test "spaces and other invisible characters are ignored" {
  expect letters_in("").is_empty()
  expect letters_in(" \t\r\n\u{0}\u{A0}\u{AD}\u{200B}\u{200D}\u{2028}\u{3000}\u{FE0F}\u{FEFF}")
    .is_empty()
  expect letters_in("a\u{AD}b ❤\u{FE0F}") == ["a", "b", "❤"]
}

test "an accent that isn't straight after a letter is a letter by itself" {
  expect letters_in("{acute}e") == [acute, "e"]
  expect letters_in("e{each(" ", "\u{200B}")}{acute}") == ["e", acute]
}

test "a private-use character counts, and is written by its code" {
  expect display_spaced(letters_in("\u{E000} \u{E000}{acute}")) == "U+E000 U+E000+U+0301"
}

const bases = ["e", "O", "ɛ", "ж", "한", ",", "é", "ạ"]
const accents = ["", acute, "\u{323}", "\u{300}\u{323}", "\u{302}\u{301}"]
const gaps = ["", "", " ", "\n", "\u{200B}", "\u{FE0F}"]

test "a text has just the letters that it was built from" (picks: List<(u8, u8, u8)>) {
  var text = "", expected = Set<Text>()
  for (base, accent, gap) in picks {
    letter = "{bases[Int(base) % bases.size]}{accents[Int(accent) % accents.size]}"
    text.add("{letter}{gaps[Int(gap) % gaps.size]}")
    expected.add(unicode.nfc(letter))
  }

  expect letters_in(text) == expected.keys()
}

test "any text is cut up with nothing lost, however it's composed" (chars: List<Char>) {
  text = chars.map(char => "{char}").join("")
  expect pieces_of(text).join("") == unicode.nfc(text)
  expect letters_in(unicode.nfd(text)) == letters_in(text)
}
