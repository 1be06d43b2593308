// Every language against every included style, and which of them are advertised.
import fields
import icons { Icon }
import extra/data_table { DataTable, FilterOption, Query }
import widgets/dialog
import ../rules/changes { Change }
import ../rules/family { Family, Standing, style_standing }
import ../rules/language { Language }
import ../rules/language_answers { why_unsupported }
import ../rules/notation { display_spaced }
import ../rules/style { Style }
import ../store
import ./answer { Answer }
import ./clipboard
import ./parts { StandingIcon }
import ./style_columns

const most_letters_in_cell = 6

data Row { id: Text, name: Text, standing: Standing, is_advertised: Bool }
Row is fields.Fields

pub view CoverageTab(family: Family) {
  var query = Query { page_size: 100 }
  var opened_id = ""
  live rows = store.register.languages.map(it => Row {
    id: it.id,
    name: it.name,
    standing: family.standing(it),
    is_advertised: family.advertised.has(it.id),
  })

  live table =
    data_table.table(@rows, row => row.id, columns(family), @query, on.query: @query = value)

  for language in store.register.failing_for(family) {
    <FailingClaimAlert family={family} language={language}/>
  }
  <DataTable
    table={@table}
    label="Languages"
    cards={false}
    class="pin-first"
    empty="The register has no languages yet."
  >
    view buttons() { <ListButtons family={family}/> }
    view cell(row, field) {
      match field {
        "name" => <button class="link name" on.click={@opened_id = copy row.id}>{row.name}</button>
        "standing" => <span class="with-icon">
          <StandingIcon standing={row.standing}/>{row.standing.label}
        </span>
        "is_advertised" => <input
          type="checkbox"
          aria-label="Advertise {row.name}"
          checked={row.is_advertised}
          on.change={set_advertised(family, row.id, row.name, checked)}
        />
        else => {
          style = style_columns.style_in(family, field) else return
          language = store.register.language(row.id) else return
          <StyleCell style={style} language={language}/>
        }
      }
    }
  </DataTable>
  if store.register.language(@opened_id) is some(language) {
    <dialog.Dialog
      class="answer-dialog"
      aria-label="{language.name} in {family.name}"
      on.close={@opened_id = ""}
    >
      <h2>"Does {family.name} cover {language.name}?"</h2>
      <Answer family={family} language={language}/>
      <footer><button on.click={@opened_id = ""}>"Close"</button></footer>
    </dialog.Dialog>
  }
}

fn columns(family: Family) -> List<data_table.Column> {
  standings = Standing.all.map(it => FilterOption { value: it.name, label: it.label })
  [
    data_table.column("name", "Language"),
    data_table.column("is_advertised", "Advertised", filter: true),
    data_table.column("standing", "Whole family", options: standings),
  ] + style_columns.for_each(family.included())
}

fn set_advertised(family: Family, id: Str, name: Str, is_advertised: Bool) {
  if is_advertised {
    store.request("Advertise {name}", [:in_family(family.id, :advertise(id))])
  } else {
    store.request("Stop advertising {name}", [:in_family(family.id, :withdraw(id))])
  }
}

view FailingClaimAlert(family: Family, language: Language) {
  <div class="alert danger failing">
    <p>
      <strong>"{language.name} is advertised, but isn't supported."</strong>
      " {why_unsupported(family, language)}"
    </p>
    <button
      class="small"
      aria-label="Stop advertising {language.name}"
      on.click={set_advertised(family, language.id, language.name, false)}
    >
      "Stop advertising"
    </button>
  </div>
}

view ListButtons(family: Family) {
  live supported = store.register.supported_by(family)
  live unadvertised = @supported.filter(it => not family.advertised.has(it.id))

  if not @unadvertised.is_empty() {
    <button
      on.click={store.request(
        "Advertise these",
        @unadvertised.map(it => Change.in_family(family.id, :advertise(it.id))),
      )}
    >
      "Advertise {@unadvertised.size} more"
    </button>
  }
  <button
    class="ghost"
    disabled={@supported.is_empty()}
    on.click={clipboard.copy_text(
      @supported.map(it => it.name).join(", "),
      "the supported languages",
    )}
  >
    <Icon name={icons.copy_icon}/>
    "Copy supported"
  </button>
}

view StyleCell(style: Style, language: Language) {
  live standing = style_standing(style, language)
  live lacking = style.lacking(language)

  <span class="style-cell" data-standing={@standing}>
    if @standing == :supported {
      <Icon name={icons.check}/>
      <span class="sr-only">"Supported"</span>
    } else if @standing == :needs_reader {
      {style.review(language).label}
    } else {
      shown = @lacking[..min(@lacking.size, most_letters_in_cell)]
      <span class="letters">{display_spaced(shown)}</span>
      if shown.size < @lacking.size { <small>" +{@lacking.size - shown.size}"</small> }
    }
  </span>
}
