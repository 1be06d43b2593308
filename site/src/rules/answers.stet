// What a family's answer about a language (language_answers.stet) has in common with its answer to
// an enquiry (offers.stet and enquiry_answers.stet).
import ./family { Family }
import ./letters { Letter }
import ./style { Lack, Style }
import ./wording { and_list }

// The best comes first.
pub table Verdict | headline: Str {
  yes             | "Yes."
  unconfirmed     | "Not confirmed yet."
  some_styles     | "Not in every style."
  no              | "No."
}

// A reader's name and comments are for staff alone.
pub type Audience = staff | customer

// Tells the letters that are missing from those whose parts are there.
pub fn why_lacking(style: Style, lacking: [Letter], spell: fn([Letter]) -> Text) -> Text {
  missing = lacking.filter(letter => style.lack_of(letter) == Lack.missing)
  unpositioned = lacking.filter(letter => style.lack_of(letter) == Lack.unpositioned)
  var sentences = List<Text>()
  if not missing.is_empty() { sentences.push("Missing {spell(missing)}.") }
  if not unpositioned.is_empty() {
    sentences.push("Accents aren't positioned for {spell(unpositioned)}.")
  }

  sentences.join(" ")
}

// Names the included styles that have an obstacle, with those that have the same one together.
pub fn why_not(family: Family, obstacle_in: fn(Style) -> Text?) -> Text {
  var names_by_obstacle = Map<Text, List<Text>>()
  for style in family.styles {
    if style.is_included and obstacle_in(style) is some(obstacle) {
      names_by_obstacle.get_or_insert(obstacle, []).push(style.name)
    }
  }

  if names_by_obstacle.is_empty() { return "No style is included." }
  names_by_obstacle.map((obstacle, names) => "{and_list(names)}: {obstacle}").join(" ")
}
