// What a language asks of a font, and finding one by its name.
import text_search
import unicode
import ./letters { Letter }

pub type LanguageId = Text

pub data Language {
  key id: LanguageId,
  name: Text,
  letters: List<Letter>,
  // Whether a native reader has to approve each style, and what they should look at.
  needs_reader: Bool = false,
  note: Text = "",
} where letters.size > 0, "needs at least one letter"

// The language whose whole name was typed. Accents may be left off, unless that's another's name.
pub fn language_called(languages: [Language], typed: Str) -> Language? {
  (key, folded) = (unicode.name_key(typed), text_search.fold(unicode.trim(typed)))
  if languages.first_where(it => unicode.name_key(it.name) == key) is some(exact) { return exact }
  languages.first_where(it => text_search.fold(it.name) == folded)
}

// The languages whose names have what was typed, starting with the one that it names.
pub fn languages_matching(languages: [Language], typed: Str) -> List<Language> {
  found = languages.filter(it => text_search.contains(it.name, unicode.trim(typed)))
  first = language_called(languages, typed) else return found
  [first] + found.filter(it => it.id != first.id)
}
