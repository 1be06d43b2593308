// Every customer's enquiry.
import fields
import icons { Icon }
import unicode
import extra/data_table { DataTable, Query }
import ../rules/enquiry { Enquiry }
import ../rules/promise_names { with_names }
import ../store
import ./enquiry_form { EnquiryForm }
import ./enquiry_screen
import ./layout { Layout }

const excerpt_width = 60

data Row { id: Text, name: Text, languages: Text, text: Text, promised: Text, has_broken: Bool }
Row is fields.Fields

pub view EnquiriesScreen() at "/enquiries" in Layout {
  var query = Query { page_size: 100 }
  var is_adding = false
  live rows = store.register.enquiries.map(enquiry => row_for(enquiry))
  live columns = [
    data_table.column("name", "Enquiry", cell_class: "wrap"),
    data_table.column("languages", "Languages", sortable: false, cell_class: "wrap"),
    data_table.column("text", "Text", sortable: false, cell_class: "wrap"),
    data_table.column("promised", "Promised", cell_class: "wrap"),
    data_table.actions_column("Delete"),
  ]
  live table = data_table.table(@rows, row => row.id, @columns, @query, on.query: @query = value)

  <title>"Enquiries"</title>
  <header>
    <hgroup>
      <h1>"Enquiries"</h1>
      <p>
        "A customer's languages and some of their own words. Open one to see which families will do."
      </p>
    </hgroup>
    <button class="primary" on.click={@is_adding = true}>
      <Icon name={icons.plus}/>"Add an enquiry"
    </button>
  </header>
  <DataTable table={@table} label="Enquiries" empty="There are no enquiries yet.">
    view cell(row, field) {
      match field {
        "name" => <a class="link name" href="/enquiries/{row.id}">{row.name}</a>
        "promised" => if not row.promised.is_empty() {
          <span class="promises" class.danger={row.has_broken}>{row.promised}</span>
        }
        "actions" => <button
          class="ghost icon"
          aria-label="Delete {row.name}"
          on.click={enquiry_screen.delete_enquiry(row.id, row.name)}
        >
          <Icon name={icons.trash_2}/>
        </button>
        else => "{@table.cell_text(row, field)}"
      }
    }
  </DataTable>
  if @is_adding {
    <EnquiryForm key="new" enquiry={none} on.close={@is_adding = false}/>
  }
}

fn row_for(enquiry: Enquiry) -> Row {
  made = with_names(store.register, store.register.promises.filter(it => it.enquiry == enquiry.id))
  Row {
    id: enquiry.id,
    name: enquiry.name,
    languages: store.register.languages_of(enquiry).map(it => it.name).join(", "),
    text: unicode.truncate(unicode.words(enquiry.text).join(" "), excerpt_width),
    promised: made
      .map(it => if store.broken.has(it.promise) { "{it.family} (broken)" } else { it.family })
      .join(", "),
    has_broken: made.any(it => store.broken.has(it.promise)),
  }
}
