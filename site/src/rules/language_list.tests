import ./letters { is_accent }
import ./notation { dotted_circle }
import ./prose { letters_in }

test "a language's letters are composed, however they were typed" {
  expect read("e\u{301} é U+00E9") == ["é"]
  expect read("e\u{301}\u{323}ɛ\u{303}ch") == ["ẹ\u{301}", "ɛ\u{303}", "c", "h"]
}

test "any letters read back as they were written" (chars: List<Char>) {
  letters = read(chars.map(char => "{char}").join("")) catch _ { return }
  expect read(write(letters)) == letters
}

// All that Unicode calls a dash or a hyphen, other tildes and minuses, and any other width of
// those.
fn span_signs() -> List<Char> {
  dashes = unicode.property_ranges("Dash") else panic("Unicode has dashes")
  chars_where(
    char => dashes.chunks(2).any(range => range[0] <= Int(char) <= range[1])
      or "~˜˷∼∽ⸯ\u{AD}⁃˗➖".contains(unicode.nfkc("{char}"))
      or char == '˜'
  )
}

fn chars_where(is_wanted: fn(Char) -> Bool) -> List<Char> {
  var found = List<Char>()
  for code in 0..0x20000 {
    if Char.of(u32(code)) is some(char) and is_wanted(char) { found.push(char) }
  }

  found
}

test "however a language's span is written, it's refused or has just what was meant" {
  (from, to, meant) =
    each(("а", "г", "абвг"), ("가", "갃", "가각갂갃"), ("U+0430", "U+0433", "абвг"))
  for sign in span_signs() {
    for between in ["{sign}", " {sign} ", "{sign} ", " {sign}", "{sign}{sign}"] {
      letters = read("{from}{between}{to}") catch problem {
        expect problem.message().contains("Write a span")
        continue
      }

      expect letters.join("") == meant
    }
  }
}

test "no square bracket or brace round a language's letters is taken for one of them" {
  for bracket in chars_where(
    char => "[]\{}⁅⁆⟦⟧〚〛⦃⦄\u{2774}\u{2775}".contains(unicode.nfkc("{char}"))
  ) {
    for text in ["{bracket}a č", "a {bracket} č", "a ch{bracket}", "{bracket}U+0061"] {
      expect read(text) fails _
    }
  }
}

test "a language can still have any letter or accent, and other punctuation, as it's typed" {
  for char in chars_where(
    char => unicode.is_letter(char) or is_accent(char) or "·’«»¡¿()'.".contains("{char}")
  ) {
    if char != 'ⸯ' { expect read("{char}") == [unicode.nfc("{char}")] }
  }
}

test "an unassigned code counts in a language if it's given alone, and a skipped one takes no room" {
  expect read("U+0391-03A9,U+03A2").size == 25
  expect read("U+40000-DFFFF a") == ["a"]
  expect read("U+F0000-10FFFF") fails Problem.too_many
}

test "a combination that's given by its codes isn't read as two letters" {
  expect read(each("U+025B U+0301", "U+025B,U+0301", "ɛ U+0301")) fails Problem.loose_accent(
    "ɛ",
    "\u{301}",
  )
  expect read(each("U+E000 U+0301", "\u{E000} U+0301")) fails Problem.loose_accent(
    "\u{E000}",
    "\u{301}",
  )
}

test "a language can still ask for an accent by itself" {
  expect read("ɛ ◌\u{301}") == ["ɛ", "\u{301}"]
  expect read("ɛ U+0300-0301") == ["ɛ", "\u{300}", "\u{301}"]
}

fn spelled(char: Char, way: Int) -> Text {
  digits = Int(char).hex(4)
  ["{char}", "U+{digits}", "uni{digits}", "0x{digits}"][way]
}

test "however a combination is entered, its loose parts never satisfy the language" {
  (base, accent) = each(('ɛ', '\u{301}'), ('e', '\u{323}'), ('и', '\u{300}'), ('ש', '\u{5C1}'))
  way = each(0..4)
  separator = if way == 0 { "" } else { each("", " ", ",", ", ", "\n") }
  text = "{spelled(base, each(0..4))}{separator}{spelled(accent, way)}"
  letters = read(text) catch _ { return }
  expect letters.has(unicode.nfc("{base}{accent}"))
}

// The two are read by different code, and a customer's words mustn't ask for more than their
// language does.
test "a character with accents typed after it is the same letters in a list as in a text" {
  accents = each("\u{301}", "\u{323}\u{302}")
  for code in 0x20..0x110000 {
    // The planes past the second are each much the same throughout.
    if code >= 0x20000 and code % 97 != 0 { continue }
    char = Char.of(u32(code)) else continue
    if "{char}" == dotted_circle or is_sign(char) { continue }
    typed = "{char}{accents}"
    letters = read(typed)

    // A list keeps the invisible characters that a text ignores.
    expect letters.filter(it => not letters_in(it).is_empty()) == letters_in(typed)
  }
}

test "an accent doesn't reach across a comma to the letter before it" {
  expect read("e,\u{301}") == ["e", "\u{301}"]
}
