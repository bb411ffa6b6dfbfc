// What the page's tables have in common.
import extra/data_table { Column, Query }

// One page holds every row, so that none is missed when it's checked or printed.
pub const all_rows = Query { page_size: 100_000 }

// A column that the view draws itself, in a table whose rows are already in order.
pub fn words_column(field: Str, label: Str) -> Column {
  data_table.column(field, label, cell_class: "wrap", has_data: false)
}

pub fn number_column(field: Str, label: Str) -> Column {
  data_table.column(field, label, numeric: true, has_data: false)
}

// A figure that a phone's cards leave out.
pub fn detail_column(field: Str, label: Str) -> Column {
  Column { ..number_column(field, label), cell_class: "wide-only" }
}
