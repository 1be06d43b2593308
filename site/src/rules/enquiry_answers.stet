// Puts a family's answer to an enquiry into words, style by style.
import ./answers { Audience, Verdict, why_lacking, why_not }
import ./family { Family }
import ./language_answers { language_reason }
import ./letters { Letter }
import ./needs { Needs }
import ./notation { display_spaced }
import ./offers { enquiry_verdict }
import ./style { Lack, Style }
import ./wording { and_list, spelled_out }

pub const only_letters_checked = "Only the text's letters were checked, and not its language."

pub fn enquiry_summary(family: Family, needs: Needs, verdict: Verdict) -> Text {
  styles = family.included()
  if styles.is_empty() { return "{family.name} has no included styles." }
  good = and_list(styles.filter(style => needs.are_met_in(style)).map(style => style.name))
  short = and_list(styles.filter(style => not needs.are_met_in(style)).map(style => style.name))
  match verdict {
    :yes => "{family.name} meets this enquiry in {good}."
    :unconfirmed =>
      "{family.name} has every letter, but a native reader has still to approve {short}."
    :some_styles => "{family.name} meets this enquiry in {good}, but not in {short}."
    :no => "{family.name} doesn't meet this enquiry in any style."
  }
}

// A line for each language that the style fails, and for the text. If nothing fails, it says that.
pub fn enquiry_reasons(style: Style, needs: Needs, audience: Audience) -> List<Text> {
  var lines = needs.languages
    .filter(language => not style.supports(language))
    .map(language => "{language.name}: {language_reason(style, language, audience)}")
  lacking = needs.letters.filter(letter => not style.can_set(letter))
  if not lacking.is_empty() {
    lines.push("The text: {why_lacking(style, lacking, letters => display_spaced(letters))}")
  }

  if lines.is_empty() { [all_is_met(needs)] } else { lines }
}

fn all_is_met(needs: Needs) -> Text {
  if needs.languages.is_empty() { return "Sets every letter of the text." }
  if needs.letters.is_empty() { return "Supports each language." }
  "Supports each language, and sets every letter of the text."
}

// It's given no enquiry, and so can't name one.
pub fn enquiry_reply(family: Family, needs: Needs) -> Text {
  verdict = enquiry_verdict(family, needs)
  var lines: List<Text> = ["{verdict.headline} {enquiry_summary(family, needs, verdict)}"]
  if needs.languages.is_empty() {
    lines.push(only_letters_checked)
  } else {
    lines.push("You asked about {and_list(needs.languages.map(it => it.name))}.")
  }

  for style in family.included() {
    lines.push("\n{style.name}")
    lines.extend(enquiry_reasons(style, needs, :customer).map(reason => "- {reason}"))
  }

  lines.join("\n")
}

// Tells staff why a family doesn't meet an enquiry.
pub fn why_unmet(family: Family, needs: Needs) -> Text {
  why_not(family, style => first_obstacle(style, needs))
}

// Thirty languages may all lack the same letter, so it's named just once.
fn first_obstacle(style: Style, needs: Needs) -> Text? {
  if needs.are_met_in(style) { return none }
  lacking = needs.every_letter().filter(letter => not style.can_set(letter)).into_list()
  if lacking.is_empty() { return enquiry_reasons(style, needs, :staff).join(" ") }
  why_lacking(style, lacking, letters => spelled_out(letters))
}

pub data Run { text: Text, lack: Lack? }

// Joins the pieces of a text into runs, each of whose letters the style lacks in the same way.
pub fn marked(style: Style, pieces: [Letter], letters: [Letter]) -> List<Run> {
  var lacks = Map<Letter, Lack>()
  for letter in letters { lacks[letter] = style.lack_of(letter) else continue }

  var runs = List<Run>()
  for piece in pieces {
    lack: Lack? = lacks.get(piece)
    if not (runs.last() is some(run) and run.lack == lack) { runs.push(Run { text: "", lack }) }
    runs[runs.size - 1].text.add(piece)
  }

  runs
}
