// Reads the character list out of a TrueType or OpenType file, from its `cmap` table.
import ./letters { Character }
import ./lists { max_characters }

// Returns none if the file isn't such a font, or is damaged.
pub fn characters_in(font: [u8]) -> List<Character>? {
  subtable = try unicode_subtable(try find_cmap(font))
  codes = try if u16_at(subtable, 0) == 12 {
    read_groups(subtable)
  } else {
    read_segments(subtable)
  }

  codes.filter_map(code => Char.of(try u32.of(code))).map(char => "{char}")
}

fn find_cmap(font: [u8]) -> [u8]? {
  if not ["\u{0}\u{1}\u{0}\u{0}", "OTTO", "true"].any(tag => font.starts_with(tag)) { return none }
  for index in 0..(try u16_at(font, 4)) {
    record = try tail(font, 12 + index * 16)
    if record.starts_with("cmap") { return tail(font, try u32_at(record, 8)) }
  }

  none
}

// Format 12 reaches all of Unicode, so it's preferred to format 4, which stops at U+FFFF.
fn unicode_subtable(cmap: [u8]) -> [u8]? {
  for format in [12, 4] {
    for index in 0..(try u16_at(cmap, 2)) {
      record = try tail(cmap, 4 + index * 8)
      (platform, encoding) = (try u16_at(record, 0), try u16_at(record, 2))
      subtable = try tail(cmap, try u32_at(record, 4))
      is_unicode = platform == 0 or (platform == 3 and encoding is 1 | 10)
      if is_unicode and u16_at(subtable, 0) == format { return subtable }
    }
  }

  none
}

// Format 4 has four parallel arrays. Glyph 0 is the "missing" box, so a code that maps to it is
// left out.
fn read_segments(subtable: [u8]) -> List<Int>? {
  array_size = try u16_at(subtable, 6)
  var codes = List<Int>(), next_code = 0
  for at in 0..array_size by 2 {
    last = try u16_at(subtable, 14 + at)
    first = try u16_at(subtable, 16 + array_size + at)
    delta = try u16_at(subtable, 16 + 2 * array_size + at)
    offset_at = 16 + 3 * array_size + at
    offset = try u16_at(subtable, offset_at)

    // Segments are in order, which keeps a damaged file from repeating one thousands of times.
    for code in max(first, next_code)..min(last + 1, 0xFFFF) {
      listed = if offset == 0 {
        code
      } else {
        try u16_at(subtable, offset_at + offset + 2 * (code - first))
      }

      if (offset == 0 or listed != 0) and (listed + delta) % 0x10000 != 0 { codes.push(code) }
    }

    next_code = max(next_code, last + 1)
  }

  codes
}

// Format 12 has runs of codes that map to runs of glyphs.
fn read_groups(subtable: [u8]) -> List<Int>? {
  var codes = List<Int>()
  for index in 0..(try u32_at(subtable, 12)) {
    at = 16 + index * 12
    (first, last) = (try u32_at(subtable, at), try u32_at(subtable, at + 4))
    skipped = if try u32_at(subtable, at + 8) == 0 { 1 } else { 0 }
    if codes.size + (last - first) >= max_characters { return none }
    for code in (first + skipped)..=last { codes.push(code) }
  }

  codes
}

fn tail(bytes: [u8], from: Int) -> [u8]? {
  if from <= bytes.size { bytes[from..] } else { none }
}

fn u16_at(bytes: [u8], at: Int) -> Int? { Int(try bytes.be16(at)) }
fn u32_at(bytes: [u8], at: Int) -> Int? { Int(try bytes.be32(at)) }
