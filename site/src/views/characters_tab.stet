// The characters that a family has. Those that are picked are previewed as deleted.
import icons { Icon }
import ../rules/changes { Change, applied, in_style }
import ../rules/family { Family }
import ../rules/impact { impact }
import ../rules/letters { Character }
import ../rules/promise_impact { promise_impact }
import ../rules/style { Style }
import ../rules/wording { spelled_out }
import ../store
import ./change_dialog { ChangeDialog }
import ./character_grid { CharacterGrid }
import ./list_field { ListField, read_style_list }
import ./preview { Preview }

pub view CharactersTab(family: Family) {
  var style_id = ""
  var picked = Set<Character>()
  var is_adding = false
  live chosen = family.styles.first_where(style => style.id == @style_id)
  live styles: List<Style> = if @chosen is some(style) { [style] } else { family.included() }
  live scope = @chosen?.name else "every included style"
  live characters = @chosen?.characters else family.characters()
  live partial = if @chosen is none { family.partial_characters() } else { Set<Character>() }
  live cut = @picked.intersection(@characters)
  live deletion = @styles.map(style => in_style(family.id, style.id, :remove(@cut)))

  // Once a character has gone, it mustn't come back already picked.
  task forget_deleted {
    restart on @characters

    @picked.retain_all(@characters)
  }

  <div class="intro">
    <select aria-label="Styles shown" value={@chosen?.id else ""} on.change={@style_id = value}>
      <option value="">"Every included style"</option>
      for style in family.styles { <option value={style.id}>{style.name}</option> }
    </select>
    <p class="character-count">
      {@characters.size.with_noun("character", "characters")}
      if not @partial.is_empty() {
        ". A marked corner shows the {@partial.size.with_commas()} that only some styles have."
      }
    </p>
    <button disabled={@styles.is_empty()} on.click={@is_adding = true}>
      <Icon name={icons.plus}/>"Add characters"
    </button>
  </div>
  <div class="workbench">
    <CharacterGrid characters={@characters} partial={@partial} cut={edit @picked}/>
    <aside class="card stack" class.idle={@cut.is_empty()} aria-label="Deletion" tabindex="-1">
      if @cut.is_empty() {
        <h3>"What if you deleted some?"</h3>
        <p class="muted">
          "Pick characters to see which advertised claims and promises depend on them. Nothing goes until you say so."
        </p>
      } else {
        title = "Delete {@cut.size.with_noun("character", "characters")} from {@scope}"
        <h3>"{title}?"</h3>
        <p class="letters">{spelled_out(@cut.keys())}</p>
        <DeletionPreview deletion={@deletion}/>
        <footer class="row">
          <button class="danger" on.click={store.request(title, @deletion)}>"Delete"</button>
          <button class="ghost" on.click={@picked.clear()}>"Keep them"</button>
        </footer>
      }
    </aside>
  </div>
  if @is_adding {
    <AddCharacters family={family} styles={@styles} scope={@scope} on.close={@is_adding = false}/>
  }
}

view DeletionPreview(deletion: [Change]) {
  after = applied(store.register, deletion) catch _ { return }  // The family has just been deleted.

  <Preview impact={impact(store.register, after)} promises={promise_impact(store.audit, after)}/>
}

view AddCharacters(family: Family, styles: [Style], scope: Str, on.close) {
  var text = ""
  live reading = read_style_list(@text)

  fn changes() -> List<Change>? {
    :read(characters) = @reading else return none
    if characters.is_empty() { return none }
    styles.map(style => in_style(family.id, style.id, :add(characters)))
  }

  <ChangeDialog
    title="Add characters to {scope}"
    accept="Add"
    changes={changes()}
    on.close={on.close()}
  >
    <ListField
      label="New characters"
      text={edit @text}
      problem={@reading.problem()}
      placeholder="Ș ș Ț ț, or U+0218-021B"
      autofocus
    />
  </ChangeDialog>
}
