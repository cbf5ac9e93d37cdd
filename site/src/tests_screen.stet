// The log of every test, to search, filter and sort.
import extra/data_table { Column, DataTable, FilterOption, Query }
import ../../share/results { Verdict }
import ../../src/account
import ../../src/gauges { ShownGauge }
import ../../src/test_log
import ./layout { Shell }
import ./test_table { TestCell, test_columns }
import ./valve_picker { RecordButton }

view TestsScreen(
  edit search: Text = "",
  edit filter: Text = "",
  edit sort: Text = "",
  edit page: Int = 1,
  edit page_size: Int = 25,
) at "/tests" in Shell {
  live found = await Server.test_log.page(Query {
    search: @search,
    filter: @filter,
    sort: @sort,
    page: @page,
    page_size: @page_size,
  })

  live technicians = await Server.test_log.technicians()
  live all_gauges = await Server.gauges.list()
  live allowed = await Server.account.allowed()
  live columns = test_columns().map(column => with_filter(column, @technicians, @all_gauges))
  live query = Query {
    search: @search,
    filter: @filter,
    sort: @sort,
    page: @page,
    page_size: @page_size,
  }

  live table = data_table.table(
    @found.rows,
    test => "{test.number}",
    @columns,
    @query,
    default_sort: "-day",
    server_total: @found.total,
    is_loading: @found.query != @query,
    on.query: (@search, @filter, @sort, @page, @page_size) = value.parts(),
  )

  <title>"Tests"</title>
  <header>
    <h1>"Tests"</h1>
    if @allowed.has(:record_tests) { <RecordButton/> }
  </header>
  <DataTable
    table={@table}
    class="in-pane"
    label="Tests"
    empty="No test has been recorded yet."
    cell={TestCell}
  />
}

fn with_filter(
  column: Column,
  technicians: List<FilterOption>,
  all_gauges: [ShownGauge],
) -> Column {
  options = match column.field {
    "technician" => technicians
    "gauge" =>
      all_gauges.map(gauge => FilterOption { value: gauge.id, label: gauge.details.serial })
    "verdict" =>
      Verdict.all.map(verdict => FilterOption { value: verdict.name, label: verdict.label })
    else => return column
  }

  Column { ..column, filter: true, options }
}
