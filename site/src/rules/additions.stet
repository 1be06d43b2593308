// The work that stands between a family and the languages that it doesn't cover.
import unicode
import ./family { Family }
import ./language { Language }
import ./letters { Character, Letter, Parts, characters_of, combinations, first_char }
import ./notation { code_of, display_spaced }
import ./style { Style, StyleId, checks_carry_over, has_parts_of }

pub table Work | verb: Str {
  draw         | "Draw"
  position     | "Position"
}

// A designer draws a letter and its capital together, and then carries them through the styles.
// So that's one addition, and `jobs` says which style lacks which.
pub data Addition { key id: Text, work: Work, jobs: Set<(StyleId, Letter)> }

// The letters that the page shows for it.
pub fn Addition.letters(self) -> List<Letter> {
  claim every letter: Letter {
    result.has(letter) == any job in @jobs { job.1 == letter }
  }

  Set.of(@jobs.map(job => job.1)).into_list()
}

// The codes tell apart characters that look alike, such as ʼ and ’.
pub fn Addition.codes(self) -> Text {
  if @work == :position { return "the accents" }
  @letters().map(letter => code_of(first_char(letter))).join(" ")
}

// `needs` has the positions of all the additions that a language is waiting for. It would then
// wait for a reader too, if it requires one or one has turned a style down.
pub data Gap { language: Language, needs: Set<Int>, awaits_reader: Bool }

pub data Shortfall { additions: List<Addition>, gaps: List<Gap> }

pub fn shortfall(family: Family, languages: [Language]) -> Shortfall {
  var additions = Map<Text, Addition>(), gaps = List<Gap>()
  styles = family.included()
  for language in languages {
    var needs = Set<Int>()
    for style in styles {
      for (work, letter) in style.lacking(language).flat_map(letter => work_for(style, letter)) {
        id = "{work.name} {unicode.lower_simple(letter)}"
        at = additions.position_or_insert(id, Addition { id, work, jobs: Set() })
        additions.value_at(at).jobs.add((style.id, letter))
        needs.add(at)
      }
    }

    awaits_reader = language.needs_reader or family.is_turned_down(language)
    if not needs.is_empty() { gaps.push(Gap { language, needs, awaits_reader }) }
  }

  Shortfall { additions: additions.values(), gaps }
}

// A letter that has a character of its own is drawn. Any other is built in whichever way needs the
// fewest new parts.
fn work_for(style: Style, letter: Letter) -> List<(Work, Letter)> {
  if letter.char_count() == 1 { return [(:draw, letter)] }
  var work = List<(Work, Letter)>()
  ways =
    combinations(letter).sorted_by(parts => parts.count(part => not style.characters.has(part)))
  for part in ways.first() else characters_of(letter) {
    if not style.characters.has(part) { work.push((:draw, part)) }
  }

  work.push((:position, letter))
  work
}

// A gap lists one way to build each letter. This is true if parts that are listed for some other
// letter would do in place of one of those, so that the gap could be closed without all its needs.
pub fn Shortfall.has_shortcut(self, family: Family, language: Language) -> Bool {
  for style in family.styles {
    if not style.is_included { continue }
    for letter in language.letters {
      if letter.char_count() == 1 or style.can_set(letter) { continue }
      for (work, part) in work_for(style, letter) {
        // A part that's one of the language's letters has to be drawn anyway.
        if work != :draw or language.letters.has(part) { continue }
        if combinations(letter)
            .any(way => not way.any(it => it == part) and @could_supply(style, way)) {
          return true
        }
      }
    }
  }

  false
}

fn Shortfall.could_supply(self, style: Style, parts: Parts) -> Bool {
  parts.all(
    part => style.characters.has(part)
      or @additions.any(it => it.work == :draw and it.jobs.has((style.id, part)))
  )
}

// Whether the additions ask for this work on this letter, in this style.
pub spec fn is_listed(
  additions: [Addition],
  work: Work,
  style_id: StyleId,
  letter: Letter,
) -> Bool {
  any addition in additions {
    addition.work == work and addition.jobs.has((style_id, letter))
  }
}

// All that differs is the work that's listed for the style, and the checks of letters that it
// draws. Positioning that's listed is recorded if the style then has the parts.
pub spec fn is_completed(before: Style, additions: [Addition], after: Style) -> Bool {
  is_drawn = every character: Character {
    after.characters.has(character)
      == (before.characters.has(character) or is_listed(additions, :draw, before.id, character))
  }

  is_positioned = every letter: Letter {
    after.positioned.has(letter)
      == (before.positioned.has(letter)
        or (is_listed(additions, :position, before.id, letter) and has_parts_of(after, letter)))
  }

  (after.id == before.id and after.name == before.name and after.is_included == before.is_included)
    and is_drawn
    and is_positioned
    and (every letter, parts in before.positioned { after.positioned.get(letter) == parts })
    and checks_carry_over(before, after)
}

pub spec fn has_additions(before: Family, additions: [Addition], after: Family) -> Bool {
  identical(after, Family { ..before, styles: after.styles })
    and after.styles.size == before.styles.size
    and every at, style in before.styles { is_completed(style, additions, after.styles[at]) }
}

// The family as it would be with the additions made.
pub fn with_additions(family: Family, additions: [Addition]) -> Family {
  claim has_additions(family, additions, result)

  Family { ..copy family, styles: family.styles.map(style => completed(style, additions)) }
}

fn completed(take style: Style, additions: [Addition]) -> Style {
  claim is_completed(old style, additions, result)

  style.add(Set.of(jobs_in(style.id, :draw, additions).filter_map(letter => Character.of(letter))))
  letters = jobs_in(style.id, :position, additions)
  spec drawn = style
  for at, letter in letters {
    invariant style.id == drawn.id
      and style.name == drawn.name
      and style.is_included == drawn.is_included
    invariant identical(style.characters, drawn.characters)
      and identical(style.checks, drawn.checks)
    invariant every other, parts in drawn.positioned { style.positioned.get(other) == parts }
    invariant every other: Letter {
      style.positioned.has(other)
        == (drawn.positioned.has(other)
          or (letters[..at].has(other) and has_parts_of(drawn, other)))
    }

    style.position(letter)
  }

  style
}

// One line of the work list.
pub fn jobs_in(style_id: Str, work: Work, additions: [Addition]) -> List<Letter> {
  claim every letter: Letter {
    result.has(letter) == is_listed(additions, work, style_id, letter)
  }

  additions
    .filter(addition => addition.work == work)
    .flat_map(addition => addition.jobs.filter_map(job => if job.0 == style_id {
      job.1
    } else {
      none
    }))
}

// A line for each kind of work in each style, as in "Italic: Draw ș Ș".
pub fn work_lines(family: Family, planned: [Addition]) -> List<Text> {
  var lines = List<Text>()
  for style in family.styles {
    for work in Work.all {
      letters = jobs_in(style.id, work, planned)
      if not letters.is_empty() {
        lines.push("{style.name}: {work.verb} {display_spaced(letters)}")
      }
    }
  }

  lines
}

// What one addition would do by itself. `helps` has the languages that would still be short, with
// how many more additions each would need, nearest first.
pub data Ranked {
  addition: Addition,
  unlocks: List<Text>,
  readies: List<Text>,
  helps: List<(Text, Int)>,
}

// The additions that unlock most come first, and then those that leave most for just a reader.
// After that, an addition is worth half a language where it's one of two, and so on.
pub fn Shortfall.ranking(self) -> List<Ranked> {
  var ranked = @additions.map(addition => Ranked { addition, unlocks: [], readies: [], helps: [] })
  for gap in @gaps.sorted_by(gap => gap.needs.size) {
    for at in gap.needs {
      edit entry = ranked[at]
      if gap.needs.size > 1 {
        entry.helps.push((gap.language.name, gap.needs.size - 1))
      } else if gap.awaits_reader {
        entry.readies.push(gap.language.name)
      } else {
        entry.unlocks.push(gap.language.name)
      }
    }
  }

  ranked.sort_by(
    it => (-it.unlocks.size, -it.readies.size, -it.helps.sum(help => 1_000_000 / (help.1 + 1)))
  )
  ranked
}
