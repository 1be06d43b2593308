// An imaginary foundry, which gives a first visit something to look at. Two of its claims are
// wrong.
import time
import ../rules/enquiry { Enquiry }
import ../rules/family { Family }
import ../rules/letters { Letter }
import ../rules/register { Register }
import ../rules/style { Report, Style }
import ../rules/style_list
import ./alphabets { id_for }

const western = "U+0020-007E U+00A0-00FF Œ œ Š š Ÿ Ž ž – — ‘ ’ “ ” … €"
const european = "{western} U+0100-017F"
const accents = "U+0300-0304 U+0306-0308 U+030A-030C U+0323 U+0327 U+0328"
const greek = "U+0386 U+0388-038A U+038C U+038E-03A1 U+03A3-03CE"

pub fn register() -> Register {
  var register = Register { languages: alphabets.languages() }
  register.families = [halden(register), marlin(register), fable(register)]
  languages = Set.of(["Czech", "Polish", "Romanian"].map(name => id_for(name)))
  register.enquiries = [Enquiry { id: "rail-signs", name: "Rail signs", languages }]
  register
}

// Its italic was never given the Romanian letters.
fn halden(register: Register) -> Family {
  italic = "{european} {accents} Ẹ ẹ Ọ ọ Ṣ ṣ Ẁ ẁ Ẃ ẃ Ẅ ẅ Ỳ ỳ"
  upright = "{italic} Ș ș Ț ț"
  styles = [style("Regular", upright), style("Italic", italic), style("Bold", upright)]
  var family = Family { id: "halden", name: "Halden Text", styles }
  for edit style in family.styles {
    position(edit style, ["j́", "J́", "ǹ", "Ǹ"])
    if style.name != "Italic" {
      position(edit style, ["ẹ́", "Ẹ́", "ẹ̀", "Ẹ̀", "ọ́", "Ọ́", "ọ̀", "Ọ̀"])
    }

    record(edit style, register, "Polish", approval("Zofia Wrona", "2026-03-12"))
  }

  record(edit family.styles[0], register, "Yoruba", approval("Bọ́lá Adéyẹmí", "2026-09-02"))
  family.styles.push(style("Bold Italic", western))
  family.styles[3].is_included = false
  advertise(edit family, register, wrongly: "Romanian")
  family
}

// Its italic has every Serbian character, but in shapes that a Serbian reader turned down.
fn marlin(register: Register) -> Family {
  list = "{european} {greek} Ș ș Ț ț U+0400-045F Ґ ґ ʼ U+0300-0303"
  var family = Family {
    id: "marlin",
    name: "Marlin Grotesk",
    styles: [style("Regular", list), style("Italic", list)],
  }

  for edit style in family.styles {
    record(edit style, register, "Polish", approval("Zofia Wrona", "2026-06-18"))
    record(edit style, register, "Bulgarian", approval("Rada Ilieva", "2026-07-01"))
  }

  serbian = approval("Miloš Jović", "2026-07-09")
  rejection = Report { ..serbian, is_approved: false, note: "п and т have their Russian shapes." }
  record(edit family.styles[0], register, "Serbian", serbian)
  record(edit family.styles[1], register, "Serbian", rejection)
  advertise(edit family, register, wrongly: "Serbian")
  family
}

fn fable(register: Register) -> Family {
  var family = Family { id: "fable", name: "Fable Display", styles: [style("Black", western)] }
  advertise(edit family, register)
  family
}

fn style(name: Str, list: Str) -> Style {
  characters = style_list.read(list) catch _ { panic("{name}'s list can't be read") }
  Style(id_for(name), name, characters)
}

fn position(edit style: Style, letters: [Letter]) {
  for letter in letters {
    if not style.position(letter) { panic("{style.name} can't position {letter}") }
  }
}

fn approval(reader: Str, day: Str) -> Report {
  Report { reader, date: time.Date.parse(day) else panic("{day} isn't a date"), is_approved: true }
}

fn record(edit style: Style, register: Register, name: Str, report: Report) {
  language = register.language(id_for(name)) else panic("there's no {name}")
  if not style.record_check(language, report) { panic("{style.name} can't set {name}") }
}

fn advertise(edit family: Family, register: Register, wrongly: Str? = none) {
  family.advertised = Set.of(register.supported_by(family).map(language => language.id))
  if wrongly is some(name) { family.advertised.add(id_for(name)) }
}
