// The box that a list is pasted into.
import ../rules/language_list
import ../rules/letters { Character, Letter }
import ../rules/style_list

// A list, or else the message that says what's wrong with it.
pub type Reading<T> = read(T) | unreadable(Text)

pub fn Reading.problem(self) -> Text? {
  if self is :unreadable(message) { message } else { none }
}

pub fn read_style_list(text: Str) -> Reading<Set<Character>> {
  :read(style_list.read(text) catch problem { return :unreadable(problem.message()) })
}

pub fn read_language_list(text: Str) -> Reading<List<Letter>> {
  :read(language_list.read(text) catch problem { return :unreadable(problem.message()) })
}

pub view ListField(label: Str, edit text: Text, problem: Text?, ...textarea) {
  <label>
    {label}
    <textarea
      class="list-field"
      aria-label={label}
      aria-invalid={problem is not none}
      spellcheck="false"
      autocapitalize="off"
      value={edit @text}
      ...
    ></textarea>
  </label>
  if problem is some(message) { <p class="alert danger" role="alert">{message}</p> }
}
