test "a letter can be built from its base and each run of its accents" {
  expect combinations("é") == [["e", "\u{301}"]]
  expect combinations("ẹ\u{301}")
    == [["ẹ", "\u{301}"], ["e", "\u{323}", "\u{301}"], ["é", "\u{323}"]]
  expect combinations("ế") == [["ê", "\u{301}"], ["e", "\u{302}", "\u{301}"]]
  expect combinations("ɛ\u{303}") == [["ɛ", "\u{303}"]]
}

test "a letter with no separate accent has no combination" {
  letter = each("a", "ø", "ł", "ß", "한")
  expect combinations(letter).is_empty()
}

test "capitals are added once, and only where there is one" {
  expect with_capitals(["é", "ß", "É", "¿"]) == ["é", "É", "ß", "¿"]
  expect with_capitals(["ẹ\u{301}", "ა"]) == ["ẹ\u{301}", "Ẹ\u{301}", "ა"]
}

// Unicode's full uppercase is the reference, wherever it's a single letter.
test "every Latin letter gets its capital, and other scripts get just those that have a character" {
  accent = each("", "\u{323}")
  for code in 0..0x20000 {
    char = Char.of(u32(code)) else continue
    letter = unicode.nfc("{char}{accent}")
    if not unicode.is_letter(char) or first_char(letter) != char { continue }
    full = unicode.upper("{char}")
    is_one_letter = characters_of(full)[1..].all(part => is_accent(first_char(part)))
    is_digraph = unicode.title_char(char) != unicode.upper_char(char)
    capital = if unicode.script(char) == :latin and is_one_letter and not is_digraph {
      full
    } else {
      "{unicode.title_char(char)}"
    }

    expect with_capitals([letter]) == Set.of([letter, unicode.nfc("{capital}{accent}")]).keys()
  }
}

test "ß, ΐ and ΰ get no capital" { expect with_capitals(["ß", "ΐ", "ΰ"]) == ["ß", "ΐ", "ΰ"] }

test "a list gains İ exactly when it has both i and ı, and a second round adds nothing" (
  picks: List<u8>,
) {
  choices: List<Letter> = ["i", "ı", "I", "í", "ǰ", "a"]
  letters = Set.of(picks.map(pick => choices[Int(pick) % choices.size])).keys()
  all = with_capitals(letters)
  expect all.has("İ") == (letters.has("i") and letters.has("ı"))
  expect Set.of(with_capitals(all)) == Set.of(all)
}

// Every rule about positioning rests on `combinations`, so it's tried on each character that
// Unicode can take apart, and on every Latin, Greek and Cyrillic one with an accent added.
test "a letter's parts always spell it, with all but the first being accents" {
  var letters = List<Text>()
  for code in 0..0x30000 {
    char = Char.of(u32(code)) else continue
    if unicode.nfd("{char}") != "{char}" { letters.push(unicode.nfc("{char}")) }
    if code < 0x530 or 0x1E00 <= code < 0x2000 {
      for accent in ["\u{301}", "\u{323}"] { letters.push(unicode.nfc("{char}{accent}")) }
    }
  }

  for letter in letters {
    ways = combinations(letter)
    for parts in ways {
      expect parts.size >= 2 and unicode.nfc(parts.join("")) == letter
      expect parts[1..].all(part => is_accent(first_char(part)))
    }

    // Otherwise a plan could ask for positioning that can never be recorded.
    expect letter.char_count() == 1 or not ways.is_empty()
  }
}

// This goes the other way, from the parts to the letter that they make.
test "any character with one or two accents on it is a way to build the letter that they spell" {
  // These are in Unicode's order, in which `combinations` lists a way's accents.
  accents = ["\u{328}", "\u{31B}", "\u{323}", "\u{302}", "\u{301}", "\u{345}"]
  (from, to) = each((0x41, 0x250), (0x370, 0x483), (0x1E00, 0x2000))
  for code in from..to {
    char = Char.of(u32(code)) else continue
    if not unicode.is_letter(char) or unicode.nfc("{char}") != "{char}" { continue }
    for at, first in accents {
      for second in [""] + accents[at + 1..] {
        typed = "{char}{first}{second}"
        expect combinations(unicode.nfc(typed)).has(characters_of(typed))
      }
    }
  }
}

// The plain way, which tries every accent and compares whole spellings. Saved positioning was
// checked against this.
fn slowly_joined(parts: Parts) -> List<Parts> {
  var found = List<Parts>()
  for at in 1..parts.size {
    var shorter = copy parts
    accent = shorter.remove(at)
    shorter[0] = Character.of(unicode.nfc("{parts[0]}{accent}")) else continue
    if unicode.nfd(shorter.join("")) == unicode.nfd(parts.join("")) { found.push(shorter) }
  }

  found
}

// The last four of each are Indic vowel signs and their parts, which never change places.
const bases = ["a", "E", "o", "u", "α", "и", "ɛ", "\u{301}", "\u{9C7}", "\u{CC6}", "\u{DD9}", "ஒ"]

const marks = [
  "\u{301}", "\u{302}", "\u{308}", "\u{313}", "\u{31B}", "\u{323}", "\u{328}", "\u{345}",
  "\u{9BE}", "\u{CC2}", "\u{CD5}", "\u{BD7}",
]

test "the ways to join an accent are those that trying every one finds" (picks: List<u8>) {
  base = bases[each(0..bases.size)]
  accents = picks[..min(picks.size, 8)].map(pick => marks[Int(pick) % marks.size])
  for parts in combinations("{base}{accents.join("")}") {
    expect Set.of(with_an_accent_joined(parts)).keys() == Set.of(slowly_joined(parts)).keys()
  }
}

test "a letter with as many accents as a text has room for is taken apart promptly" {
  set_time_limit(10s)
  expect combinations("e{"\u{301}".repeat(19_999)}").map(parts => parts[0]) == ["é", "e"]
}
