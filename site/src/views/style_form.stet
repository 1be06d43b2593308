// Adds a style, or changes one's name and list of characters.
import page
import unicode
import ../rules/changes { Change, in_style }
import ../rules/family { Family }
import ../rules/letters { Character }
import ../rules/lists
import ../rules/style { Style }
import ./change_dialog { ChangeDialog }
import ./list_field { ListField, read_list }

pub view StyleForm(family: Family, style: read Style?, on.close) {
  var new_id = page.uuid()
  var name = copy (style?.name else if family.styles.is_empty() { "Regular" } else { "" })
  var text = if style is some(saved) { lists.write(saved.characters.keys().sorted()) } else { "" }
  live reading = read_list(@text)

  fn changes() -> List<Change>? {
    :read(characters) = @reading else return none
    trimmed = unicode.trim(@name)
    if style is some(saved) {
      return [
        in_style(family.id, saved.id, :rename(trimmed)),
        in_style(family.id, saved.id, :replace(characters)),
      ]
    }

    if trimmed.is_empty() or characters.is_empty() { return none }
    [Change.in_family(family.id, :add_style(Style(@new_id, trimmed, characters)))]
  }

  <ChangeDialog
    title={if style is some(saved) { "Edit {saved.name}" } else { "Add a style to {family.name}" }}
    accept={if style is none { "Add" } else { "Save" }}
    changes={changes()}
    on.done={}
    on.close={on.close()}
  >
    <label>"Name" <input value={edit @name} placeholder="Bold Italic" autofocus/></label>
    <ListField
      label="Character list"
      text={edit @text}
      problem={@reading.problem()}
      placeholder="Paste characters, such as A a Á á, or codes, such as U+0020-007E"
    />
    if @reading is :read(characters) { <p class="muted tally">{tally(characters, style)}</p> }
  </ChangeDialog>
}

fn tally(characters: Set<Character>, style: read Style?) -> Text {
  total = characters.size.with_noun("character", "characters")
  saved = style else return total
  added = characters.difference(saved.characters).size
  deleted = saved.characters.difference(characters).size
  "{total}: {added.with_commas()} added, {deleted.with_commas()} deleted"
}
