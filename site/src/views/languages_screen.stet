// The languages, and what each asks of a font.
import fields
import icons { Icon }
import unicode
import extra/data_table { DataTable, Query }
import widgets/dialog
import widgets/toasts
import ../rules/language { Language }
import ../rules/letters { Letter }
import ../rules/wording { spelled_out }
import ../store
import ./language_form { LanguageForm }
import ./layout { Layout }

data Row { id: Text, name: Text, letters: Text, size: Int, needs: Text, families: Text }
Row is fields.Fields

pub view LanguagesScreen() at "/languages" in Layout {
  var query = Query { page_size: 100 }
  var is_adding = false
  var edited_id = ""
  live rows = store.register.languages.map(language => row_for(language))
  live columns = [
    data_table.column("name", "Language"),
    data_table.column("letters", "Besides a–z and capitals", sortable: false, cell_class: "wrap"),
    data_table.column("size", "In all", searchable: false),
    data_table.column("needs", "Also needs"),
    data_table.column("families", "Supported by", cell_class: "wrap"),
    data_table.actions_column("Delete"),
  ]
  live table = data_table.table(@rows, row => row.id, @columns, @query, on.query: @query = value)

  <title>"Languages"</title>
  <header>
    <hgroup>
      <h1>"Languages"</h1>
      <p>
        "What each one asks of a font. The sample alphabets are a starting point, so check one before you rely on it."
      </p>
    </hgroup>
    <button class="primary" on.click={@is_adding = true}>
      <Icon name={icons.plus}/>"Add a language"
    </button>
  </header>
  <DataTable table={@table} label="Languages" empty="There are no languages yet.">
    view cell(row, field) {
      match field {
        "name" => <button
          class="link name"
          aria-label="Edit {row.name}"
          on.click={@edited_id = copy row.id}
        >
          {row.name}
        </button>
        "letters" => <span class="letters">{row.letters}</span>
        "actions" => <button
          class="ghost icon"
          aria-label="Delete {row.name}"
          on.click={delete_language(row.id, row.name)}
        >
          <Icon name={icons.trash_2}/>
        </button>
        else => "{@table.cell_text(row, field)}"
      }
    }
  </DataTable>
  if @is_adding {
    <LanguageForm key="new" language={none} on.close={@is_adding = false}/>
  }
  if store.register.language(@edited_id) is some(language) {
    <LanguageForm key={language.id} language={language} on.close={@edited_id = ""}/>
  }
}

fn row_for(language: Language) -> Row {
  var needs = List<Text>()
  if language.letters.any(letter => letter.char_count() > 1) { needs.push("Positioning") }
  if language.needs_reader { needs.push("Reader") }
  Row {
    id: language.id,
    name: language.name,
    letters: spelled_out(language.letters.filter(letter => is_distinctive(letter, language))),
    size: language.letters.size,
    needs: needs.join(", "),
    families: store.register.families
      .filter(it => it.supports(language))
      .map(it => it.name)
      .join(", "),
  }
}

fn is_distinctive(letter: Str, language: Language) -> Bool {
  small = unicode.lower_simple(letter)
  is_a_to_z = letter.size == 1 and small[0] is 'a'..='z'
  not is_a_to_z and (small == letter or not language.letters.has(Letter(small)))
}

action delete_language(id: Text, name: Text) {
  skip if running

  if store.refusal_of([:remove_language(id)]) is some(message) {
    return toasts.show(message, kind: :error)
  }

  detail = "Every family's claim to support it, and its readers' checks, go with it."
  if await dialog.confirm(
    "Delete {name}?",
    detail: detail,
    accept: "Delete",
    is_destructive: true,
  ) {
    store.request("Delete {name}", [:remove_language(id)])
  }
}
