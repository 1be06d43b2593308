// A style's list of characters. It has just the rules in lists.stet: every code of a range counts,
// and nothing is composed, since having e and an acute isn't having é.
import unicode
import ./letters { Character, characters_of }
import ./lists { Problem, check_is_literal, clusters, max_characters, read_word }
import ./notation { display_spaced }

pub fn read(text: Str) -> Set<Character> {
  var found = Set<Character>()
  for word in unicode.words(text) {
    match read_word(word, _ => true) {
      :ranges(ranges) => for range in ranges { found.extend(range) }
      :bad_code(code) => fail Problem.bad_code(code)
      :spelled => {
        check_is_literal(word)
        for cluster in clusters(word) { found.extend(characters_of(cluster)) }
      }
    }

    if found.size > max_characters { fail Problem.too_many }
  }

  found
}

// Writes characters for `read` to read back.
pub fn write(characters: [Character]) -> Text { display_spaced(characters) }
