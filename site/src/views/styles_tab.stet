// A family's styles, and which of them are included in it.
import icons { Icon }
import ../rules/changes { in_style }
import ../rules/family { Family }
import ../rules/style { Style }
import ../store
import ./duplicate_form { DuplicateForm }
import ./parts { InStyle }
import ./style_form { StyleForm }

pub view StylesTab(family: Family) {
  var is_adding = false

  // Its form isn't in its card, so that it can say so if another tab deletes the style.
  var duplicating: Style? = none

  <div class="intro">
    <p>
      "The family supports a language only if every included style does. Leave out a style that isn't on sale yet."
    </p>
    <button on.click={@is_adding = true}><Icon name={icons.plus}/>"Add a style"</button>
  </div>
  if family.styles.is_empty() {
    <p class="empty">"This family has no styles yet. Add one, and paste its character list."</p>
  }
  <ul class="styles" tabindex="-1">
    for style in family.styles {
      <StyleCard family={family} style={style} on.duplicate={@duplicating = style}/>
    }
  </ul>
  if @is_adding {
    <StyleForm key="new" family={family} style={none} on.close={@is_adding = false}/>
  }
  if @duplicating is some(opened) {
    <DuplicateForm key={opened.id} family={family} opened={opened} on.close={@duplicating = none}/>
  }
}

view StyleCard(family: Family, style: Style, on.duplicate) {
  var is_editing = false
  live supported = store.register.languages.count(language => style.supports(language))

  fn include(is_included: Bool) {
    verb = if is_included { "Include" } else { "Leave out" }
    store.request("{verb} {style.name}", [in_style(family.id, style.id, :include(is_included))])
  }

  <li class="card" class.left-out={not style.is_included}>
    <InStyle name={style.name} class="specimen" aria-hidden="true">"Aág"</InStyle>
    <h3>{style.name}</h3>
    <p class="muted figures">
      "{style.characters.size.with_noun("character", "characters")}, {@supported.with_noun("language", "languages")}"
    </p>
    <label>
      <input
        type="checkbox"
        role="switch"
        aria-label="Include {style.name}"
        checked={style.is_included}
        on.change={include(checked)}
      />
      "Included"
    </label>
    <div class="row">
      <button aria-label="Edit {style.name}" on.click={@is_editing = true}>"Edit or paste"</button>
      <button aria-label="Duplicate {style.name}" on.click={on.duplicate()}>"Duplicate"</button>
      <button
        class="ghost icon end"
        aria-label="Delete {style.name}"
        on.click={store.hold("Delete {style.name}", [
          :in_family(family.id, :remove_style(style.id)),
        ])}
      >
        <Icon name={icons.trash_2}/>
      </button>
    </div>
    if @is_editing {
      <StyleForm key={style.id} family={family} style={style} on.close={@is_editing = false}/>
    }
  </li>
}
