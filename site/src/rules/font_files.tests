import ./helpers { font_with }

// A to C map by a delta, and a to c through a list of glyphs in which b is missing.
const segments: [u16] = [
  4, 0, 0, 6, 0, 0, 0,
  0x43, 0x63, 0xFFFF, 0, 0x41, 0x61, 0xFFFF,
  10, 0, 1, 0, 4, 0,
  7, 0, 8,
]

// The first run starts at glyph 0, and the second is past U+FFFF.
const groups: [u16] = [
  12, 0, 0, 0, 0, 0, 0, 2,
  0, 0x41, 0, 0x42, 0, 0,
  1, 0xE900, 1, 0xE901, 0, 5,
]

test "only the codes that have a glyph are read" {
  expect characters_in(font_with(segments))?.join("") == "ABCac"
  expect characters_in(font_with(groups))?.join("") == "B\u{1E900}\u{1E901}"
}

test "a file that's cut short, or isn't a font, is refused" {
  font = font_with(segments)
  for size in 0..font.size { expect characters_in(font[..size]) is none }
  expect characters_in("wOF2 and so on") is none
}

test "a damaged file never gives more than a font can hold" (at: u8, byte: u8, is_grouped: Bool) {
  var font = font_with(if is_grouped { groups } else { segments })
  font[Int(at) % font.size] = byte
  expect (characters_in(font)?.size else 0) <= max_characters
}
