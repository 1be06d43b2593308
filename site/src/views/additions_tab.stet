// What to add next.
import fields
import extra/data_table { DataTable }
import ../rules/additions { Addition, Ranked, shortfall }
import ../rules/family { Family }
import ../rules/notation { display_spaced }
import ../rules/plans { best_plans }
import ../rules/wording { and_list }
import ../store
import ./planner { Planner }

const most_helped_named = 3

pub view AdditionsTab(family: Family) {
  live short = shortfall(family, store.register.languages)
  live plans = best_plans(family, @short)

  if family.included().is_empty() {
    <p class="empty">"Include a style, and this will show what to add to it."</p>
  } else if @short.additions.is_empty() {
    <p class="empty">
      "There's nothing to add. This family has the letters for every language in the register."
    </p>
  } else {
    <Planner family={family} plans={@plans}/>
    <h2>"Everything that's missing, ranked"</h2>
    <div class="intro">
      <p>
        "A letter that has a character of its own is listed to be drawn. Positioning its parts, under Accents, would count too."
      </p>
    </div>
    <Ranking family={family} ranking={@short.ranking()}/>
  }
}

data Row {
  id: Text,
  rank: Int,
  letters: Text,
  work: Text,
  codes: Text,
  unlocks: Text,
  readies: Text,
  helps: Text,
  styles: Text,
}

Row is fields.Fields

view Ranking(family: Family, ranking: [Ranked]) {
  live rows = List.filled_by(ranking.size, at => row_for(family, ranking[at], at + 1))
  live columns = [
    data_table.column("rank", "Rank", width: 72, cell_class: "wide-only", searchable: false),
    data_table.column("letters", "Addition", sortable: false, also_shows: ["work", "codes"]),
    data_table.column(
      "unlocks",
      "Unlocks by itself",
      sortable: false,
      cell_class: "wrap",
      also_shows: ["readies"],
    ),
    data_table.column("helps", "Brings nearer", sortable: false, cell_class: "wrap"),
    data_table.column("styles", "Needed in", sortable: false, cell_class: "wrap"),
  ]
  live table = data_table.table(@rows, row => row.id, @columns)

  <DataTable table={@table} label="Ranked additions">
    view cell(row, field) {
      match field {
        "letters" => {
          <span class="large-letter">{row.letters}</span>
          <small>"{row.work} {row.codes}"</small>
        }
        "unlocks" => {
          <strong class="success">{row.unlocks}</strong>
          if not row.readies.is_empty() {
            <small>"Leaves {row.readies} needing only a reader"</small>
          }
        }
        else => "{@table.cell_text(row, field)}"
      }
    }
  </DataTable>
}

fn row_for(family: Family, entry: Ranked, rank: Int) -> Row {
  addition = entry.addition
  var helps = entry.helps.map(((name, left)) => "{name} ({left} to go)")
  if helps.size > most_helped_named + 1 {
    helps.truncate(most_helped_named)
    helps.push("{entry.helps.size - most_helped_named} others")
  }

  Row {
    id: addition.id,
    rank,
    letters: display_spaced(addition.letters()),
    work: addition.work.verb,
    codes: addition.codes(),
    unlocks: and_list(entry.unlocks),
    readies: and_list(entry.readies),
    helps: and_list(helps),
    styles: needed_in(family, addition),
  }
}

fn needed_in(family: Family, addition: Addition) -> Text {
  names = family.styles
    .filter(style => addition.jobs.any(job => job.0 == style.id))
    .map(style => style.name)
  if names.size > 1 and names.size == family.included().size {
    "Every style"
  } else {
    and_list(names)
  }
}
