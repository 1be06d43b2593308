// Puts several letters or names into a sentence.
import ./notation { display_spaced }

const most_letters_named = 16

pub fn spelled_out(letters: [Text]) -> Text {
  if letters.size <= most_letters_named { return display_spaced(letters) }
  "{display_spaced(letters[..most_letters_named])} and {letters.size - most_letters_named} more"
}

pub fn and_list(names: [Text]) -> Text {
  last = names.last() else return ""
  if names.size == 1 { last } else { "{names[..names.size - 1].join(", ")} and {last}" }
}
