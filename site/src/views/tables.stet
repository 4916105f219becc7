// What the tables of Stretch and Plan share.
import fields
import extra/data_table { Column }

// A row that has only a name. Its other cells are drawn from the item at `at` in some list.
pub data Line { at: Size, name: Text }
pub Line is fields.Fields

pub fn figure_column(field: Str, label: Str) -> Column {
  data_table.column(field, label, width: 130, numeric: true, has_data: false)
}
