test "a letter can be built from its base and each run of its accents" {
  expect combinations("é") == [["e", "\u{301}"]]
  expect combinations("ẹ\u{301}") == [["ẹ", "\u{301}"], ["e", "\u{323}", "\u{301}"]]
  expect combinations("ế") == [["ê", "\u{301}"], ["e", "\u{302}", "\u{301}"]]
  expect combinations("ɛ\u{303}") == [["ɛ", "\u{303}"]]
}

test "a letter with no separate accent has no combination" {
  letter = each("a", "ø", "ł", "ß", "한")
  expect combinations(letter).is_empty()
}

test "capitals are added once, and only where there is one" {
  expect with_capitals(["é", "ß", "É", "¿"]) == ["é", "É", "ß", "¿"]
  expect with_capitals(["ẹ\u{301}", "ა"]) == ["ẹ\u{301}", "Ẹ\u{301}", "ა"]
}

// Every rule about positioning rests on `combinations`, so it's tried on each character that
// Unicode can take apart, and on every Latin, Greek and Cyrillic one with an accent added.
test "a letter's parts always spell it, with all but the first being accents" {
  var letters = List<Text>()
  for code in 0..0x30000 {
    char = Char.of(u32(code)) else continue
    if unicode.nfd("{char}") != "{char}" { letters.push(unicode.nfc("{char}")) }
    if code < 0x530 or 0x1E00 <= code < 0x2000 {
      for accent in ["\u{301}", "\u{323}"] { letters.push(unicode.nfc("{char}{accent}")) }
    }
  }

  for letter in letters {
    ways = combinations(letter)
    for parts in ways {
      expect parts.size >= 2 and unicode.nfc(parts.join("")) == letter
      expect parts[1..].all(part => is_accent(first_char(part)))
    }

    // Otherwise a plan could ask for positioning that can never be recorded.
    expect letter.char_count() == 1 or not ways.is_empty()
  }
}
