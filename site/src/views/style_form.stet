// Adds a style, or changes one's name and list of characters.
import icons { Icon }
import page
import unicode
import uploads
import ../rules/changes { Change, in_style }
import ../rules/family { Family }
import ../rules/font_files
import ../rules/letters { Character }
import ../rules/merges { merged, merged_set }
import ../rules/style { Style }
import ../rules/style_list
import ./change_dialog { ChangeDialog }
import ./list_field { ListField, Reading, read_style_list }

pub view StyleForm(family: Family, style: read Style?, on.close) {
  var opened: Style? = copy style
  var new_id = page.uuid()
  var name = copy (style?.name else if family.styles.is_empty() { "Regular" } else { "" })
  var text = if style is some(saved) {
    style_list.write(saved.characters.keys().sorted())
  } else {
    ""
  }

  var file_problem: Text? = none
  live reading = read_style_list(@text)
  live characters = characters_to_save(@reading, @opened, style)

  action read_font(file: File) {
    restart if running

    if font_files.characters_in(await Files.read_bytes(file) else []) is some(characters) {
      (@text, @file_problem) = (style_list.write(characters), none)
    } else {
      @file_problem = "“{Files.name(file)}” can't be read as a .ttf or .otf font."
    }
  }

  fn changes() -> List<Change>? {
    listed = try @characters
    trimmed = unicode.trim(@name)
    if @opened is some(opened) and style is some(saved) {
      return [
        in_style(family.id, saved.id, :rename(merged(opened.name, Text(trimmed), saved.name))),
        in_style(family.id, saved.id, :replace(listed)),
      ]
    }

    if trimmed.is_empty() or listed.is_empty() { return none }
    [Change.in_family(family.id, :add_style(Style(@new_id, trimmed, listed)))]
  }

  <ChangeDialog
    title={if style is some(saved) { "Edit {saved.name}" } else { "Add a style to {family.name}" }}
    accept={if style is none { "Add" } else { "Save" }}
    changes={changes()}
    on.close={on.close()}
  >
    <label>"Name" <input value={edit @name} placeholder="Bold Italic" autofocus/></label>
    <ListField
      label="Character list"
      text={edit @text}
      problem={@reading.problem()}
      placeholder="Paste characters, such as A-Z a-z Á á, or codes, such as U+0020-007E"
    />
    <div class="intro">
      <p class="tally">
        if @characters is some(characters) { {tally(characters, style)} }
      </p>
      <uploads.FileButton
        class="small"
        accept=".ttf,.otf"
        multiple={false}
        on.files={for file in value { read_font(file) }}
      >
        <Icon name={icons.file_type}/>
        "Read it from a font file"
      </uploads.FileButton>
    </div>
    if @file_problem is some(message) { <p class="alert danger" role="alert">{message}</p> }
  </ChangeDialog>
}

fn characters_to_save(
  reading: Reading<Set<Character>>,
  opened: read Style?,
  latest: read Style?,
) -> Set<Character>? {
  :read(typed) = reading else return none
  if opened is some(before) and latest is some(now) {
    merged_set(before.characters, typed, now.characters)
  } else {
    typed
  }
}

fn tally(characters: Set<Character>, style: read Style?) -> Text {
  total = characters.size.with_noun("character", "characters")
  saved = style else return total
  added = characters.difference(saved.characters).size
  deleted = saved.characters.difference(characters).size
  "{total}: {added.with_commas()} added, {deleted.with_commas()} deleted"
}
