// The valves that are due again because the gauge that passed them has failed.
import icons { Icon }
import locale
import extra/data_table { column }
import ../../src/retests { Retest }
import ./layout { Shell }
import ./pieces { PrintButton, Unbroken }
import ./valve_table { CustomerCell, SerialCell }

view RetestsScreen() at "/retests" in Shell {
  live all_retests = await Server.retests.list()

  <title>"Retest list"</title>
  <header>
    <hgroup>
      <h1>"Retest list"</h1>
      <p>"Each of these passed by no more than the error that was later found in its gauge."</p>
    </hgroup>
    if not @all_retests.is_empty() {
      <a class="button wide-only" href="/retests.csv" download="">
        <Icon name={icons.download}/>"Spreadsheet"
      </a>
      <PrintButton/>
    }
  </header>
  <RetestTable retests={@all_retests}/>
}

pub view RetestTable(retests: List<Retest>) {
  live columns = [
    column("valve.customer", "Customer"),
    column("valve.serial", "Valve"),
    column("valve.phone", "Phone", sortable: false, width: 130),
    column("test.day", "Passed on"),
    column("failed_on", "Why it's recalled"),
  ]
  live table = data_table.table(retests, retest => retest.test.valve_id, @columns, is_paged: false)

  <data_table.Table
    table={@table}
    class="in-pane"
    label="Retest list"
    empty="No valve needs retesting."
    cell={RetestCell}
  />
}

view RetestCell(retest: Retest, field: Text) {
  test = retest.test

  match field {
    "valve.customer" => <CustomerCell id={test.valve_id} details={retest.valve}/>
    "valve.serial" => <SerialCell details={retest.valve}/>
    "valve.phone" => <Unbroken text={retest.valve.phone}/>
    "test.day" => <div class="two-lines">
      <span>{locale.date(test.day)}</span><small>{test.technician}</small>
    </div>
    else => <div class="two-lines">
      <span>"{test.part}: margin {test.margin}, error {retest.error} psi"</span>
      <small>
        <a href="/checks/{retest.check_number}">
          <Unbroken text={test.gauge}/>" failed on {locale.date(retest.failed_on)}"
        </a>
      </small>
    </div>
  }
}
