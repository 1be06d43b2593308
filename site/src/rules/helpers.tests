// Short ways to build what the rules' tests need.
import time
import ./enquiry { Enquiry, Prose }
import ./family { Family }
import ./language { Language }
import ./language_list
import ./letters { Character }
import ./style { Report, Style }
import ./style_list

pub const acute = "\u{301}"

pub fn characters(list: Str) -> Set<Character> {
  style_list.read(list) catch problem { panic("{problem.message()}") }
}

pub fn style_with(list: Str, name: Str = "Regular") -> Style { Style(name, name, characters(list)) }

pub fn language_with(list: Str, name: Str = "Testish", needs_reader: Bool = false) -> Language {
  letters = language_list.read(list) catch problem { panic("{problem.message()}") }
  Language { id: name, name, letters, needs_reader }
}

pub fn report(is_approved: Bool = true) -> Report {
  Report { reader: "Adé", date: time.Date.parse("2026-05-04") else panic("a date"), is_approved }
}

pub fn family_of(styles: [Style], advertised: [Text] = []) -> Family {
  Family { id: "test", name: "Test Sans", styles, advertised: Set.of(advertised) }
}

pub fn enquiry_for(languages: [Text], text: Str = "", name: Str = "Signs") -> Enquiry {
  Enquiry { id: name, name, languages: Set.of(languages), text: Prose(text) }
}

// A font file with only a `cmap`, whose one subtable is these 16-bit numbers.
pub fn font_with(subtable: [u16]) -> List<u8> {
  var font = concat(["OTTO"])
  for number in [1, 0, 0, 0] { font.put_be16(u16(number)) }
  font.extend("cmap")
  for number in [0, 28, 0] { font.put_be32(u32(number)) }
  for number in [0, 1, 3, 1, 0, 12] { font.put_be16(u16(number)) }
  for number in subtable { font.put_be16(number) }
  font
}

// A list of the choices whose bits are set.
pub fn picked(choices: [Str], bits: u8) -> Text {
  var list = ""
  for at, choice in choices {
    if (bits >> at) & 1 == 1 { list.add("{choice} ") }
  }

  list
}
