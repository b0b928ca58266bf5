// A table that has all its rows, and is searched by what their cells show.
import fields
import extra/data_table { Column, DataTable, Query }
import ../../share/row_search { RowText }

// `text_of` gives the text of a row's cell in a column, leaving out any date, time or button.
pub view SearchedTable<T: fields.Fields + Owned + Copy>(
  rows: List<T>,
  id_of: fn(T) -> Text,
  columns: [Column],
  text_of: fn(T, Str) -> Text,
  label: Str,
  default_sort: Str = "",
  cell: view(T, Text),
) {
  var query = Query {}
  live choices = data_table.column_choices()
  live shown = @choices.arrange(columns).filter(column => not column.hidden)
  live words = row_search.words_of(@query.search)

  // A data table that has all its rows would search the fields behind the cells. So one that isn't
  // drawn sorts them, and the one that's drawn is given a page of those found, as if by a server.
  live sorter = data_table.table(
    rows,
    id_of,
    columns,
    Query { sort: @query.sort },
    default_sort: default_sort,
    is_paged: false,
  )
  live sorted = @sorter.matching_rows()
  live texts = @sorted.map(row => RowText(@shown.map(column => text_of(row, column.field))))
  live found = if @words.is_empty() { @sorted } else { having(@sorted, @texts, @words) }
  live page = @query.page_of(@found)
  live table = data_table.table(
    @page.rows,
    id_of,
    columns,
    @query,
    default_sort: default_sort,
    server_total: @page.total,
    server_sorts: columns.size,
    choices: @choices,
    on.query: @query = value,
  )

  <DataTable table={@table} label={label} cell={cell}/>
}

fn having<T: Owned + Copy>(rows: [T], texts: [RowText], words: [Text]) -> List<T> {
  var found = List<T>()
  for i, row in rows {
    if texts[i].has_all(words) { found.push(row) }
  }

  found
}
