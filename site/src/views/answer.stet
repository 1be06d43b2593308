// Whether a family covers a language, with the evidence for each style.
import icons { Icon }
import ../rules/family { Family, style_standing }
import ../rules/language { Language }
import ../rules/language_answers {
  language_reason, language_reply, language_summary, language_verdict,
}
import ../rules/letters { Letter }
import ../rules/style { Style }
import ../rules/wording { and_list }
import ./clipboard
import ./parts { Glyph, InStyle, StandingIcon }

const most_letters_drawn = 240

pub view Answer(family: Family, language: Language) {
  live verdict = language_verdict(family, language)
  live left_out = family.styles.filter(style => not style.is_included).map(style => style.name)

  <div class="answer" data-verdict={@verdict}>
    <header>
      <div role="status">
        <p class="verdict">{@verdict.headline}</p>
        <p class="summary">{language_summary(family, language)}</p>
      </div>
      <button
        class="small"
        on.click={clipboard.copy_text(language_reply(family, language), "the reply")}
      >
        <Icon name={icons.copy_icon}/>
        "Copy a reply"
      </button>
    </header>
    if @verdict != :yes and family.advertised.has(language.id) {
      <p class="alert danger">
        "{family.name} is advertised for {language.name}, so that claim fails."
      </p>
    }
    <ul class="proofs">
      for style in family.styles if style.is_included { <Proof style={style} language={language}/> }
    </ul>
    if not @left_out.is_empty() {
      <p class="muted left-out">"Not included, and so not counted: {and_list(@left_out)}."</p>
    }
  </div>
}

view Proof(style: Style, language: Language) {
  <li>
    <h3><StandingIcon standing={style_standing(style, language)}/>{style.name}</h3>
    <p class="reason">{language_reason(style, language, :staff)}</p>
    <InStyle name={style.name} class="alphabet" aria-hidden="true">
      for letter in letters_to_draw(style, language) {
        lack = style.lack_of(letter)
        <Glyph
          letter={letter}
          class.missing={lack is some(:missing)}
          class.loose={lack is some(:unpositioned)}
        />
      }
    </InStyle>
  </li>
}

// A script with thousands of letters shows just the first of those that are lacking.
fn letters_to_draw(style: Style, language: Language) -> List<Letter> {
  if language.letters.size <= most_letters_drawn { return language.letters }
  var lacking = style.lacking(language)
  lacking.truncate(most_letters_drawn)
  lacking
}
