// Where staff record that a separate accent has been positioned on its letter.
import fields
import extra/data_table { DataTable }
import ../rules/accents { combinations_in }
import ../rules/changes { in_style }
import ../rules/family { Family }
import ../rules/letters { Letter }
import ../rules/notation { display_letter }
import ../rules/style { Style }
import ../store
import ./style_columns

data Row { letter: Letter, parts: Text, needed_by: Text }
Row is fields.Fields

pub view AccentsTab(family: Family) {
  live rows = combinations_in(family, store.register.languages, store.register.enquiries)
    .map(it => Row {
      letter: it.letter,
      parts: it.parts.map(part => display_letter(part)).join(" + "),
      needed_by: it.needed_by.join(", "),
    })

  live columns = [
    data_table.column("letter", "Letter", sortable: false),
    data_table.column("parts", "Built from", sortable: false),
    data_table.column("needed_by", "Needed by", cell_class: "wrap"),
  ] + style_columns.for_each(family.styles)
  live table = data_table.table(@rows, row => row.letter, @columns)

  <div class="intro">
    <p>
      "Having a letter and an accent isn't enough. Tick a style once the accent has been positioned on that letter."
    </p>
  </div>
  <DataTable
    table={@table}
    label="Accent combinations"
    empty="There's nothing to position, since no style has the separate accents for a letter that it lacks."
  >
    view cell(row, field) {
      if style_columns.style_in(family, field) is some(style) {
        <Positioning family={family} style={style} letter={row.letter}/>
      } else {
        match field {
          "letter" => <span class="large-letter">{row.letter}</span>
          "parts" => <span class="letters">{row.parts}</span>
          else => "{row.needed_by}"
        }
      }
    }
  </DataTable>
}

view Positioning(family: Family, style: Style, letter: Letter) {
  live is_positioned = style.positioned.has(letter)
  live lack = style.lack_of(letter)

  fn set_positioned(is_done: Bool) {
    store.request(
      "Mark {letter} as {if is_done { "" } else { "not " }}positioned in {style.name}",
      [
        in_style(
          family.id,
          style.id,
          if is_done { :position(letter) } else { :unposition(letter) },
        ),
      ],
    )
  }

  // Positioning stays on record, and can be unticked, after the letter gains its own character.
  if @is_positioned or @lack is some(:unpositioned) {
    <input
      type="checkbox"
      aria-label="{letter} is positioned in {style.name}"
      checked={@is_positioned}
      on.change={set_positioned(checked)}
    />
  } else if @lack is some(:missing) {
    <span class="muted">"Lacks parts"</span>
  } else {
    <span class="muted">"Has its own"</span>
  }
}
