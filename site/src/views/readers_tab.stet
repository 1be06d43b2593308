// The languages that a native reader has to approve or has turned down, and what they've said about
// each style.
import fields
import extra/data_table
import ../rules/family { Family, style_standing }
import ../rules/language { Language }
import ../rules/language_answers { reader_said }
import ../rules/style { Style }
import ../store
import ./check_form { CheckForm }
import ./style_columns

data Row { id: Text, name: Text, note: Text }
Row is fields.Fields

pub view ReadersTab(family: Family) {
  // The ids of the language and the style whose check is being recorded.
  var opened: (Text, Text)? = none
  live rows = store.register.languages
    .filter(it => it.needs_reader or family.styles.any(style => style.review(it) == :rejected))
    .map(it => Row { id: it.id, name: it.name, note: it.note })
  live columns = [
    data_table.column("name", "Language"),
    data_table.column("note", "What to look at", sortable: false, cell_class: "wrap"),
  ] + style_columns.for_each(family.styles)
  live table = data_table.table(@rows, row => row.id, @columns)

  <div class="intro">
    <p>
      "These languages need a native reader's approval of each style, or a reader has turned a style down. Having the characters is never enough."
    </p>
  </div>
  <data_table.Table
    table={@table}
    label="Readers' checks"
    empty="No language needs a native reader."
  >
    view cell(row, field) {
      language = store.register.language(row.id) else return
      if style_columns.style_in(family, field) is some(style) {
        <CheckCell
          style={style}
          language={language}
          on.open={@opened = (copy row.id, copy style.id)}
        />
      } else {
        "{@table.cell_text(row, field)}"
      }
    }
  </data_table.Table>
  <data_table.Footer table={@table}/>
  if @opened is some((language_id, style_id)) {
    language = store.register.language(language_id) else return
    style = family.styles.first_where(it => it.id == style_id) else return
    <CheckForm
      key={(language_id, style_id)}
      family={family}
      style={style}
      language={language}
      on.close={@opened = none}
    />
  }
}

view CheckCell(style: Style, language: Language, on.open) {
  live review = style.review(language)

  // A rejection outlasts the letters, so it has to stay within reach.
  if style.covers(language) or @review == :rejected {
    <button
      class="small review"
      data-review={@review}
      aria-label="{language.name} in {style.name}: {@review.label}"
      on.click={on.open()}
    >
      {@review.label}
    </button>
    if style.checks.get(language.id) is some(check) {
      if check.is_inherited {
        <small class="inherited">{reader_said(style, language, :staff)}</small>
      } else {
        <small>{check.report.reader}</small>
      }
    }
  }
  if not style.covers(language) {
    <span class="muted">{style_standing(style, language).label}</span>
  }
}
