// Starting a new style from one that a family already has.
import unicode
import ./family { Family }
import ./language { Language }
import ./style { Duplicate, Style }

// The first of "Black copy", "Black copy 2" and so on that none of the family's styles has.
pub fn name_for_duplicate(family: Family, source_name: Str) -> Text {
  taken = Set.of(family.styles.map(it => unicode.name_key(it.name)))
  var name = "{source_name} copy", number = 1
  while taken.has(unicode.name_key(name)) {
    number += 1
    name = "{source_name} copy {number}"
  }

  name
}

// The languages that a style supports, and that its duplicate wouldn't.
pub fn left_behind(source: Style, languages: [Language]) -> List<Language> {
  made = source.duplicated(Duplicate { id: "", name: "", is_included: true })
  languages.filter(it => source.supports(it) and not made.supports(it))
}
