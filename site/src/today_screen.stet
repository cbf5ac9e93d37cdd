// The first screen, which has what needs doing.
import icons { Icon }
import locale
import extra/data_table { column }
import ../../src/account
import ../../src/gauges { ShownGauge }
import ../../src/overview { Tally }
import ../../src/retests { Retest }
import ../../src/valves { ListedValve }
import ./layout { Shell }
import ./pieces { Badge }
import ./retests_screen { RetestTable }
import ./valve_picker { RecordButton }
import ./valve_table { ValveCell }

view TodayScreen() at "/" in Shell {
  live work = await Server.overview.get()
  live all_retests = await Server.retests.list()
  live all_gauges = await Server.gauges.list()
  live today = await Server.account.today()
  live allowed = await Server.account.allowed()
  live has_valves = @work.tallies.any(tally => tally.count > 0)

  <title>"Today"</title>
  <header>
    <hgroup><h1>"Today"</h1><p>{locale.date(@today, :full)}</p></hgroup>
    if @allowed.has(:record_tests) and @has_valves { <RecordButton/> }
  </header>
  if @has_valves {
    <Tallies tallies={@work.tallies}/>
    <GaugesToSeeTo gauges={@all_gauges.filter(it => it.condition is not :accurate | :retired)}/>
    if not @all_retests.is_empty() { <FirstRetests retests={@all_retests}/> }
    <DueValves valves={@work.due} more={@work.more_due}/>
  } else if @allowed.has(:keep_valves) {
    <FirstSteps/>
  } else {
    <p class="empty">"Once the office has added valves, those that are due will be listed here."</p>
  }
}

view Tallies(tallies: List<Tally>) {
  <dl class="tallies">
    for tally in tallies {
      <div>
        <dt><a href="/valves?filter=status:{tally.status.name}">{tally.status.label}</a></dt>
        <dd class={if tally.count > 0 { tally.status.tone } else { "muted" }}>
          {tally.count.with_commas()}
        </dd>
      </div>
    }
  </dl>
}

view GaugesToSeeTo(gauges: List<ShownGauge>) {
  if gauges.is_empty() { return }
  <ul class="row gauge-notices" aria-label="Gauges that need attention">
    for gauge in gauges {
      <li>
        <Icon name={icons.gauge}/>
        <a href="/gauges/{gauge.id}">"Gauge {gauge.details.serial}"</a>
        <Badge label={gauge.condition.label} tone={gauge.condition.tone}/>
      </li>
    }
  </ul>
}

const most_retests_shown = 5

view FirstRetests(retests: List<Retest>) {
  live first = retests[..min(retests.size, most_retests_shown)].map(retest => retest)

  <section id="retests">
    <header>
      <h2>"Retest after a gauge's failure"</h2>
      if retests.size > @first.size { <a href="/retests">"See all {retests.size}"</a> }
    </header>
    <RetestTable retests={@first}/>
  </section>
}

view DueValves(valves: List<ListedValve>, more: Int) {
  live columns = [
    column("details.customer", "Customer"),
    column("details.serial", "Valve"),
    column("tested_on", "Last test", width: 130),
    column("due_on", "Next test", width: 130),
    column("status", "Status", width: 130, cell_class: "card-top"),
  ]
  live table = data_table.table(valves, valve => valve.id, @columns, is_paged: false)

  <section id="due">
    <header>
      <h2>"Due for a test"</h2>
      if more > 0 {
        <a href="/valves?sort=status&filter=status:failed,status:overdue,status:untested,status:due_soon">
          "See all {valves.size + more}"
        </a>
      }
    </header>
    <data_table.Table
      table={@table}
      class="in-pane"
      label="Due for a test"
      empty="No yearly test is due in the next 30 days."
      cell={ValveCell}
    />
  </section>
}

view FirstSteps() {
  <ol class="card first-steps">
    <li><a href="/gauges">"Add your gauges"</a>", and record each one's last check."</li>
    <li>
      <a href="/valves">"Add your customers' valves"</a>
      ", with the minimum that each part must hold."
    </li>
    <li><a href="/people">"Invite your technicians"</a>", who record their own tests."</li>
  </ol>
}
