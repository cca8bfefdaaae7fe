// Everything that has happened, and what each thing did to the number of teams.
import locale
import extra/data_table { DataTable, FilterOption, Query }
import ../../share/events { Event }
import ../../src/history { LogRow }
import ./layout { Shell }
import ./parts { ChangeBadge }
import ./trend_chart { TrendChart }
import ../../src/trend

// The search, the filter and the page are in the address, so a link shows the same rows.
view LogScreen(
  edit search: Text = "",
  edit filter: Text = "",
  edit sort: Text = "",
  edit page: Int = 1,
  edit page_size: Int = 25,
) at "/log" in Shell {
  // What a screen awaits can use only its parameters, so that can't be given `@query`.
  live found = await Server.history.search(query_of(@search, @filter, @sort, @page, @page_size))
  live query = query_of(@search, @filter, @sort, @page, @page_size)
  live spans = await Server.trend.recent()
  live columns = log_columns()
  live table = data_table.table(
    @found.rows,
    row => row.id,
    @columns,
    @query,
    default_sort: "-at",
    server_total: @found.total,
    is_loading: @found.query != @query,
    on.query: (@search, @filter, @sort, @page, @page_size) = value.parts(),
  )

  <title>"Log"</title>
  <h1>"Log"</h1>
  <TrendChart spans={@spans}/>
  <DataTable table={@table} label="Log" empty="Nothing has happened yet.">
    view cell(row, field) { <LogCell row={row} field={field}/> }
  </DataTable>
}

fn query_of(search: Text, filter: Text, sort: Text, page: Int, page_size: Int) -> Query {
  Query { search, filter, sort, page, page_size }
}

fn log_columns() -> List<data_table.Column> {
  events = Event.all.map(event => FilterOption { value: event.name, label: event.label })
  [
    data_table.column("event", "What", sortable: false, options: events),
    data_table.column("number", "Set", sortable: false, cell_class: "card-top"),
    data_table.column("note", "Details", sortable: false, cell_class: "wrap"),
    data_table.column("teams", "Teams", has_data: false),
    data_table.column("author", "Who", sortable: false),
    data_table.column("at", "When"),
  ]
}

view LogCell(row: LogRow, field: Str) {
  match field {
    "event" => "{row.event.label}"
    "number" => if row.set_id is some(id) { <a href="/sets/{id}">{row.number}</a> }
    "note" => "{row.note}"
    "teams" => if row.effect.after == row.effect.before {
      <span class="muted">"{row.effect.after}"</span>
    } else {
      <ChangeBadge effect={row.effect}/>
    }
    "author" => "{row.author}"
    else => "{locale.date_time(row.at)}"
  }
}
