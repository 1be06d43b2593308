// The register as a file, to keep or to pass to a colleague.
import json { Json }
import ./register { Register }

// The one field is required, so that some other JSON file isn't taken for an empty register.
data Backup { coverage_register: Register }
Backup is Json { is_saved = true }

pub fn write(register: Register) -> Text { json.encode(Backup { coverage_register: register }) }

// Reading checks each style's own rules too, so a file can't bring in positioning for a missing
// accent, or an approval of a missing letter.
pub fn read(text: Str) -> Register? {
  register = (try json.try_decode<Backup>(text)).coverage_register
  is_sound = are_distinct(register.families.map(family => family.id))
    and are_distinct(register.languages.map(language => language.id))
    and register.families.all(family => are_distinct(family.styles.map(style => style.id)))
    and register.languages.all(language => are_distinct(language.letters))
  if is_sound { register } else { none }
}

fn are_distinct(texts: [Text]) -> Bool { Set.of(texts).size == texts.size }
