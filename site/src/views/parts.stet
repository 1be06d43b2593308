// Small pieces that several screens draw.
import icons { Icon }
import unicode
import ../rules/family { Standing }
import ../rules/letters { first_char }
import ../rules/notation { display_letter, is_shown_by_code }

// A shape as well as a color, for people who can't tell the colors apart.
pub view StandingIcon(standing: Standing) {
  drawing = match standing {
    :supported => icons.circle_check
    :needs_reader => icons.eye
    :needs_positioning => icons.move
    :needs_characters => icons.circle_x
  }

  <span class="standing-icon" data-standing={standing}><Icon name={drawing}/></span>
}

// One letter, in the browser's own type. One that can't be seen is shown by its code.
pub view Glyph(letter: Str, ...span) {
  <span class="letter" class.coded={is_shown_by_code(first_char(letter))} ...>
    {display_letter(letter)}
  </span>
}

// Text in a face that suggests the style, going by its name. The fonts themselves aren't loaded.
pub view InStyle(name: Str, children: view(), ...div) {
  words = unicode.lower(name)
  <div
    class="in-style"
    class.italic={words.contains("italic") or words.contains("oblique")}
    class.bold={words.contains("bold") or words.contains("black") or words.contains("heavy")}
    ...
  >
    children()
  </div>
}
