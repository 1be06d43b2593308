// Gives a data table one column for each style.
import extra/data_table { Column }
import ../rules/family { Family }
import ../rules/style { Style }

pub fn for_each(styles: [Style]) -> List<Column> {
  styles.map(style => data_table.column(field_of(style), style.name, has_data: false))
}

// Returns none for a column that isn't a style's.
pub fn style_in(family: Family, field: Str) -> read Style? {
  family.styles.first_where(style => field_of(style) == field)
}

fn field_of(style: Style) -> Text { "style:{style.id}" }
