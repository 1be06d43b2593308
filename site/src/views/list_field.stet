// The box that a list of characters is pasted into.
import ../rules/letters { Character }
import ../rules/style_list

pub type Reading = read(Set<Character>) | unreadable(Text)

pub fn read_list(text: Str) -> Reading {
  :read(style_list.read(text) catch problem { return :unreadable(problem.message()) })
}

pub view ListField(label: Str, edit text: Text, problem: Text?, ...textarea) {
  <label>
    {label}
    <textarea
      class="list-field"
      aria-label={label}
      aria-invalid={problem is not none}
      spellcheck="false"
      autocapitalize="off"
      value={edit @text}
      ...
    ></textarea>
  </label>
  if problem is some(message) { <p class="alert danger" role="alert">{message}</p> }
}

pub fn Reading.problem(self) -> Text? {
  if self is :unreadable(message) { message } else { none }
}
