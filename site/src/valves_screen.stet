// Every valve, to search and sort.
import icons { Icon }
import extra/data_table { DataTable, FilterOption, Query, column }
import ../../share/results { Status }
import ../../src/account
import ../../src/valves
import ./layout { Shell }
import ./valve_form { NewValveDialog }
import ./valve_table { ValveCell }

const status_options: List<FilterOption> =
  Status.all.map(it => FilterOption { value: it.name, label: it.label })

view ValvesScreen(
  edit search: Text = "",
  edit filter: Text = "",
  edit sort: Text = "",
  edit page: Int = 1,
  edit page_size: Int = 25,
) at "/valves" in Shell {
  live all_valves = await Server.valves.list()
  live allowed = await Server.account.allowed()
  live columns = [
    column("details.customer", "Customer", also_shows: ["details.address"]),
    column("details.serial", "Valve", also_shows: ["details.location"]),
    column("details.kind", "Kind", cell_class: "wide-only"),
    column("tested_on", "Last test"),
    column("due_on", "Next test"),
    column("status", "Status", options: status_options, cell_class: "card-top"),
  ]
  live query = Query {
    search: @search,
    filter: @filter,
    sort: @sort,
    page: @page,
    page_size: @page_size,
  }

  live table = data_table.table(
    @all_valves,
    valve => valve.id,
    @columns,
    @query,
    default_sort: "details.customer",
    on.query: (@search, @filter, @sort, @page, @page_size) = value.parts(),
  )
  var is_adding = false

  <title>"Valves"</title>
  <header>
    <h1>"Valves"</h1>
    if @allowed.has(:keep_valves) {
      <button class="primary" on.click={@is_adding = true}>
        <Icon name={icons.plus}/>"Add a valve"
      </button>
    }
  </header>
  <DataTable
    table={@table}
    class="in-pane"
    label="Valves"
    empty="The office hasn't added a valve yet."
    cell={ValveCell}
  />
  if @is_adding { <NewValveDialog on.close={@is_adding = false}/> }
}
