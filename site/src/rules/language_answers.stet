// A family's answer about one language, and the words that a customer is told.
import time
import ./answers { Audience, Verdict, why_lacking, why_not }
import ./family { Family, is_met_by, lacks_only_a_reader }
import ./language { Language }
import ./letters { Letter }
import ./style { Style, meets }
import ./wording { and_list, spelled_out }

pub fn language_verdict(family: Family, language: Language) -> Verdict {
  spec is_met_in_part = any style in family.styles { style.is_included and meets(style, language) }
  spec is_turned_down = any style in family.styles {
    style.is_included
      and style.checks.get(language.id) is some(check)
      and not check.report.is_approved
  }

  claim (result == :yes) == is_met_by(family, language)
  claim (result == :unconfirmed) == (lacks_only_a_reader(family, language) and not is_turned_down)
  claim if result == :some_styles { is_met_in_part }
  claim if result == :no { not is_met_in_part }

  if family.supports(language) { return :yes }
  if family.standing(language) == :needs_reader and not family.is_turned_down(language) {
    return :unconfirmed
  }

  if family.included().any(style => style.supports(language)) { :some_styles } else { :no }
}

pub fn language_summary(family: Family, language: Language) -> Text {
  styles = family.included()
  good = styles.filter(style => style.supports(language)).map(style => style.name)
  short = styles.filter(style => not style.supports(language)).map(style => style.name)
  if styles.is_empty() { return "{family.name} has no included styles." }
  match language_verdict(family, language) {
    :yes => "{family.name} supports {language.name} in {and_list(good)}."
    :some_styles =>
      "{family.name} supports {language.name} in {and_list(good)}, but not in {and_list(short)}."
    :unconfirmed => "{family.name} has every {language.name} letter, but a native reader has still to approve {and_list(short)}."
    :no => "{family.name} doesn't support {language.name} in any style."
  }
}

// Says why one style does or doesn't support a language.
pub fn language_reason(style: Style, language: Language, audience: Audience) -> Text {
  lacking = style.lacking(language)
  if lacking.is_empty() { return reason_when_covered(style, language, audience) }
  why_lacking(style, lacking, letters => spelled_out(letters))
}

fn reason_when_covered(style: Style, language: Language, audience: Audience) -> Text {
  is_check_moot = not language.needs_reader and style.review(language) != :rejected
  if is_check_moot { "Has every letter." } else { reader_said(style, language, audience) }
}

pub fn reader_said(style: Style, language: Language, audience: Audience) -> Text {
  check = style.checks.get(language.id)
    else return "Has every letter, but no native reader has checked it."
  report = check.report
  reader = if audience == :staff { report.reader[..] } else { "a native reader" }
  match style.review(language) {
    :approved => "Has every letter, and {reader} approved it on {report.date}."
    :rejected if check.is_inherited and audience == :staff =>
      "Based on a style that {reader} turned down on {report.date}. {report.note}".trim()
    :rejected if check.is_inherited =>
      "Based on a style that {reader} turned down on {report.date}."
    :rejected if audience == :staff =>
      "{reader} turned it down on {report.date}. {report.note}".trim()
    :rejected => "A native reader turned it down on {report.date}."
    else => "Its letters have changed since {reader} approved it on {report.date}."
  }
}

pub fn language_reply(family: Family, language: Language) -> Text {
  var lines: List<Text> = [
    "{language_verdict(family, language).headline} {language_summary(family, language)}",
  ]
  for style in family.included() {
    lines.push("{style.name}: {language_reason(style, language, :customer)}")
  }

  lines.join("\n")
}

// Tells staff why a family doesn't support a language.
pub fn why_unsupported(family: Family, language: Language) -> Text {
  why_not(family, style => if style.supports(language) {
    none
  } else {
    language_reason(style, language, :staff)
  })
}

// What would hurt a reader: their name or their comments reach a customer. A style's line in a
// reply is the same whatever those are.
pub proof fn a_customer_learns_nothing_of_the_reader(
  style: Style,
  other: Style,
  language: Language,
) {
  require identical(style.characters, other.characters)
    and identical(style.positioned, other.positioned)
  require identical(public_part(style, language), public_part(other, language))
  claim language_reason(style, language, :customer) == language_reason(other, language, :customer)
}

spec fn public_part(style: Style, language: Language) -> (time.Date, Bool, Set<Letter>, Bool)? {
  check = try style.checks.get(language.id)
  (check.report.date, check.report.is_approved, check.seen, check.is_inherited)
}
