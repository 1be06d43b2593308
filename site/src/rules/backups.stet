// The register as a file, to keep or to pass to a colleague.
import json { Json }
import unicode
import ./enquiry { Enquiry }
import ./language_list
import ./letters { Letter }
import ./register { Register }

// The one field is required, so that some other JSON file isn't taken for an empty register.
data Backup { coverage_register: Register }
Backup is Json { is_saved = true }

pub fn write(register: Register) -> Text { json.encode(Backup { coverage_register: register }) }

// Reading checks each style's own rules too, so a file can't bring in positioning for a missing
// accent, or an approval of a missing letter.
pub fn read(text: Str) -> Register? {
  register = (try json.try_decode<Backup>(text)).coverage_register
  is_sound = are_well_named(register.families.map(it => (it.id, it.name)))
    and are_well_named(register.languages.map(it => (it.id, it.name)))
    and register.families.all(family => are_well_named(family.styles.map(it => (it.id, it.name))))
    and register.languages.all(language => could_be_typed(language.letters))
    and are_well_named(register.enquiries.map(it => (it.id, it.name)))
    and register.enquiries.all(enquiry => could_be_asked(enquiry, register))
    and register.promises.all(promise => register.knows_parties(promise))
  if is_sound { register } else { none }
}

// Each has an id and a name that none of the others has.
fn are_well_named(labels: [(Text, Text)]) -> Bool {
  are_keys(labels.map(((id, _)) => id))
    and are_keys(labels.map(((_, name)) => unicode.name_key(name)))
}

fn are_keys(texts: [Text]) -> Bool { Set.of(texts).size == texts.size and not texts.has("") }

// That rules out a repeat, a pair such as "ch", and a letter that isn't in its composed form.
fn could_be_typed(letters: [Letter]) -> Bool {
  typed = language_list.read(language_list.write(letters)) catch _ { return false }
  typed == letters
}

fn could_be_asked(enquiry: Enquiry, register: Register) -> Bool {
  not enquiry.asks_nothing() and enquiry.languages.all(id => register.language(id) is not none)
}
