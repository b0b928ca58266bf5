// The desk's record of who took each parcel, and when.
import locale
import extra/data_table { DataTable, Query }
import ../../share/history_columns { HistoryColumn }
import ../../src/history
import ./layout { Shell }
import ./parcel_text { ExitStatus, ParcelCell }

view HistoryScreen(
  edit search: Text = "",
  edit page: Int = 1,
  edit page_size: Int = 25,
  edit hidden: Text = "",
) at "/history" in Shell {
  // An awaited query can only read the address, and so can't be given `@query`.
  live found = await Server.history.list(
    query_of(@search, @page, @page_size),
    @hidden.words().map(it => Text(it)),
  )
  live query = query_of(@search, @page, @page_size)
  live columns = HistoryColumn.all.map(column => table_column(column))
  live table = data_table.table(
    @found.rows,
    entry => entry.id,
    @columns,
    @query,
    server_total: @found.total,
    is_loading: @found.query != @query,
    on.query: (@search, @page, @page_size) = (value.search, value.page, value.page_size),
  )
  live hidden_now = @table.all_columns.filter(it => it.hidden).map(it => it.field).join(" ")

  // The server has to know which columns not to search, and `found` can only read the address.
  task follow_columns {
    restart on @hidden_now, @hidden

    @hidden = @hidden_now
  }

  <title>"History"</title>
  <header>
    <hgroup><h1>"History"</h1><p>"Every parcel that has left the room, latest first."</p></hgroup>
  </header>
  <DataTable table={@table} label="History" empty="No parcel has left the room yet.">
    view cell(entry, field) {
      match HistoryColumn.from_name(field) else panic("the table has only these columns") {
        :owner => <span class="who">{entry.owner.with_unit()}</span>
        :parcel => <ParcelCell description={entry.description}/>
        :arrived => "{locale.moment_date(entry.arrived_at)}"
        :left => "{locale.date_time(entry.exit.at)}"
        :ending => <ExitStatus exit={entry.exit}/>
        :clerk => "{entry.clerk}"
      }
    }
  </DataTable>
}

fn query_of(search: Text, page: Int, page_size: Int) -> Query { Query { search, page, page_size } }

fn table_column(column: HistoryColumn) -> data_table.Column {
  cell_class: HtmlName? = if column is :parcel { "wrap" } else { none }
  data_table.column(column.name, column.heading, sortable: false, cell_class: cell_class)
}
