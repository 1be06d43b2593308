// The work that stands between a family and the languages that it doesn't cover.
import unicode
import ./family { Family, is_met_by }
import ./language { Language }
import ./letters { Character, Letter, characters_of, combinations, first_char }
import ./lists
import ./style { Style, StyleId, meets }

pub table Work | verb: Str {
  draw         | "Draw"
  position     | "Position"
}

// A designer draws a letter and its capital together, and then carries them through the styles.
// So that's one addition, and `jobs` says which style lacks which.
pub data Addition { key id: Text, work: Work, jobs: Set<(StyleId, Letter)> }

pub fn Addition.letters(self) -> List<Letter> { Set.of(@jobs.map(job => job.1)).into_list() }

// The codes tell apart characters that look alike, such as ʼ and ’.
pub fn Addition.codes(self) -> Text {
  if @work == :position { return "the accents" }
  @letters().map(letter => lists.code_of(first_char(letter))).join(" ")
}

// `needs` has the positions of all the additions that a language is waiting for.
pub data Gap { language: Language, needs: Set<Int> }

pub data Shortfall { additions: List<Addition>, gaps: List<Gap> }

pub fn shortfall(family: Family, languages: [Language]) -> Shortfall {
  var additions = Map<Text, Addition>(), gaps = List<Gap>()
  styles = family.included()
  for language in languages {
    var needs = Set<Int>()
    for style in styles {
      for (work, letter) in style.lacking(language).flat_map(letter => work_for(style, letter)) {
        id = "{work.name} {unicode.lower_simple(letter)}"
        at = additions.position_or_insert(id, Addition { id, work, jobs: Set() })
        additions.value_at(at).jobs.add((style.id, letter))
        needs.add(at)
      }
    }

    if not needs.is_empty() { gaps.push(Gap { language, needs }) }
  }

  Shortfall { additions: additions.values(), gaps }
}

// A letter that has a character of its own is drawn. Any other is built in whichever way needs the
// fewest new parts.
fn work_for(style: Style, letter: Letter) -> List<(Work, Letter)> {
  if letter.char_count() == 1 { return [(:draw, letter)] }
  var work = List<(Work, Letter)>()
  ways =
    combinations(letter).sorted_by(parts => parts.count(part => not style.characters.has(part)))
  for part in ways.first() else characters_of(letter) {
    if not style.characters.has(part) { work.push((:draw, part)) }
  }

  work.push((:position, letter))
  work
}

// The family as it would be with the additions made. They leave its readers' checks as they are.
pub fn with_additions(family: Family, additions: [Addition]) -> Family {
  claim result.styles.size == family.styles.size
  claim every at, style in family.styles {
    identical(result.styles[at].checks, style.checks)
      and result.styles[at].is_included == style.is_included
  }

  Family { ..copy family, styles: family.styles.map(style => completed(style, additions)) }
}

pub proof fn additions_never_replace_a_reader(before: Family, after: Family, language: Language) {
  require language.needs_reader and after.styles.size == before.styles.size
  require every at, style in before.styles {
    identical(after.styles[at].checks, style.checks)
      and after.styles[at].is_included == style.is_included
  }

  claim is_met_by(after, language) == is_met_by(before, language)

  prove every at, style in before.styles {
    meets(after.styles[at], language) == meets(style, language)
  }
}

fn completed(take style: Style, additions: [Addition]) -> Style {
  claim identical(result.checks, old style.checks) and result.is_included == old style.is_included

  style.add(Set.of(jobs_in(style.id, :draw, additions).filter_map(letter => Character.of(letter))))
  for letter in jobs_in(style.id, :position, additions) { style.position(letter) }
  style
}

pub fn jobs_in(style_id: Str, work: Work, additions: [Addition]) -> List<Letter> {
  additions
    .filter(addition => addition.work == work)
    .flat_map(addition => addition.jobs.filter_map(job => if job.0 == style_id {
      job.1
    } else {
      none
    }))
}

// What one addition would do by itself. `helps` has the languages that would still be short, with
// how many more additions each would need, nearest first.
pub data Ranked {
  addition: Addition,
  unlocks: List<Text>,
  readies: List<Text>,
  helps: List<(Text, Int)>,
}

// The additions that unlock most come first, and then those that leave most for just a reader.
// After that, an addition is worth half a language where it's one of two, and so on.
pub fn Shortfall.ranking(self) -> List<Ranked> {
  var ranked = @additions.map(addition => Ranked { addition, unlocks: [], readies: [], helps: [] })
  for gap in @gaps.sorted_by(gap => gap.needs.size) {
    for at in gap.needs {
      edit entry = ranked[at]
      if gap.needs.size > 1 {
        entry.helps.push((gap.language.name, gap.needs.size - 1))
      } else if gap.language.needs_reader {
        entry.readies.push(gap.language.name)
      } else {
        entry.unlocks.push(gap.language.name)
      }
    }
  }

  ranked.sort_by(
    it => (-it.unlocks.size, -it.readies.size, -it.helps.sum(help => 1_000_000 / (help.1 + 1)))
  )
  ranked
}
