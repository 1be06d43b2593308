// Starting a new style from one that a family already has.
import unicode
import ./changes { FamilyChange }
import ./effects { family_follows }
import ./family { Family }
import ./language { Language }
import ./style { Duplicate, Style, StyleId, meets }

// The first of "Black copy", "Black copy 2" and so on that none of the family's styles has.
pub fn name_for_duplicate(family: Family, source_name: Str) -> Text {
  claim every style in family.styles { unicode.name_key(style.name) != unicode.name_key(result) }

  taken = Set.of(family.styles.map(it => unicode.name_key(it.name)))
  var name = "{source_name} copy", number = 1
  while taken.has(unicode.name_key(name)) {
    number += 1
    name = "{source_name} copy {number}"
  }

  name
}

// The languages that a style supports, and that its duplicate wouldn't.
pub fn left_behind(source: Style, languages: [Language]) -> List<Language> {
  claim every language: Language {
    result.has(language)
      == (languages.has(language)
        and meets(source, language)
        and not needs_only_characters(source, language))
  }

  made = source.duplicated(Duplicate { id: "", name: "", is_included: true })
  languages.filter(it => source.supports(it) and not made.supports(it))
}

spec fn needs_only_characters(style: Style, language: Language) -> Bool {
  not language.needs_reader and every letter in language.letters { style.characters.has(letter) }
}

pub proof fn duplicating_adds_just_one_style(
  before: Family,
  source_id: StyleId,
  duplicate: Duplicate,
  after: Family,
) {
  require family_follows(before, :duplicate_style(source_id, duplicate), after)
  claim after.styles.size == before.styles.size + 1
  claim every at, style in before.styles { identical(after.styles[at], style) }
  claim any source in before.styles {
    source.id == source_id and after.styles[before.styles.size].characters == source.characters
  }
}

// Editing or deleting a style leaves every other alone, so that goes for a duplicate and its
// source.
pub proof fn an_edit_to_one_style_spares_the_others(
  before: Family,
  change: FamilyChange,
  edited_id: StyleId,
  after: Family,
) {
  require change is :in_style(id, _) | :remove_style(id) and id == edited_id
  require family_follows(before, change, after)
  claim every style in before.styles {
    style.id == edited_id or any it in after.styles { identical(it, style) }
  }
}

// What would hurt a customer: a new style is passed on the strength of positioning or a reader's
// approval of another drawing, or for a language that its source was turned down for. What would
// hurt the foundry: it lacks any other of its source's languages.
pub proof fn a_duplicate_borrows_no_work(source: Style, duplicate: Duplicate, language: Language) {
  claim source.duplicated(duplicate).supports(language)
    == (source.supports(language) and needs_only_characters(source, language))
}
