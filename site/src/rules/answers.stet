// What a family's answer about a language (language_answers.stet) has in common with its answer to
// an enquiry (offers.stet and enquiry_answers.stet).
import ./letters { Letter }
import ./style { Lack, Style }

// The best comes first.
pub table Verdict | headline: Str {
  yes             | "Yes."
  unconfirmed     | "Not confirmed yet."
  some_styles     | "Not in every style."
  no              | "No."
}

// A reader's name and comments are for staff alone.
pub type Audience = staff | customer

// Tells the letters that are missing from those whose parts are there.
pub fn why_lacking(style: Style, lacking: [Letter], spell: fn([Letter]) -> Text) -> Text {
  missing = lacking.filter(letter => style.lack_of(letter) == Lack.missing)
  unpositioned = lacking.filter(letter => style.lack_of(letter) == Lack.unpositioned)
  var sentences = List<Text>()
  if not missing.is_empty() { sentences.push("Missing {spell(missing)}.") }
  if not unpositioned.is_empty() {
    sentences.push("Accents aren't positioned for {spell(unpositioned)}.")
  }

  sentences.join(" ")
}
