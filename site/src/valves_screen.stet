// Every valve, to search and sort.
import icons { Icon }
import extra/data_table { DataTable, Query, column }
import ../../src/account
import ../../src/valves
import ./layout { Shell }
import ./valve_form { NewValveDialog }

view ValvesScreen(
  edit search: Text = "",
  edit filter: Text = "",
  edit sort: Text = "",
  edit page: Int = 1,
  edit page_size: Int = 25,
) at "/valves" in Shell {
  live all_valves = await Server.valves.list()
  live allowed = await Server.account.allowed()
  live columns = [
    column("details.customer", "Customer", also_shows: ["details.address"]),
    column("details.serial", "Valve", also_shows: ["details.location"]),
  ]
  live query = Query {
    search: @search,
    filter: @filter,
    sort: @sort,
    page: @page,
    page_size: @page_size,
  }

  live table = data_table.table(
    @all_valves,
    valve => valve.id,
    @columns,
    @query,
    default_sort: "details.customer",
    on.query: (@search, @filter, @sort, @page, @page_size) = value.parts(),
  )
  var is_adding = false

  <title>"Valves"</title>
  <header>
    <h1>"Valves"</h1>
    if @allowed.has(:keep_valves) {
      <button class="primary" on.click={@is_adding = true}>
        <Icon name={icons.plus}/>"Add a valve"
      </button>
    }
  </header>
  <DataTable table={@table} label="Valves" empty="The office hasn't added a valve yet.">
    view cell(valve, field) {
      details = valve.details
      match field {
        "details.customer" => <div class="two-lines">
          <a class="row-link" href="/valves/{valve.id}">{details.customer}</a>
          <small>{details.address}</small>
        </div>
        "details.serial" => <div class="two-lines">
          <span>{details.serial}</span>
          <small>{details.location}</small>
        </div>
        else => "{@table.cell_text(valve, field)}"
      }
    }
  </DataTable>
  if @is_adding { <NewValveDialog on.close={@is_adding = false}/> }
}
