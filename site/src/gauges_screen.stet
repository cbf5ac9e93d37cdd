// All of the office's gauges.
import icons { Icon }
import ../../src/account
import ../../src/gauges { ShownGauge }
import ./gauge_form { NewGaugeDialog }
import ./layout { Shell }
import ./pieces { Badge, Fact, date_or_dash }

view GaugesScreen() at "/gauges" in Shell {
  live all_gauges = await Server.gauges.list()
  live allowed = await Server.account.allowed()
  var is_adding = false

  <title>"Gauges"</title>
  <header>
    <hgroup>
      <h1>"Gauges"</h1>
      <p>"Each is checked once a year. If one fails, its tests are reexamined."</p>
    </hgroup>
    if @allowed.has(:keep_gauges) {
      <button class="primary" on.click={@is_adding = true}>
        <Icon name={icons.plus}/>"Add a gauge"
      </button>
    }
  </header>
  if @all_gauges.is_empty() { <p class="empty">"The office hasn't added a gauge yet."</p> }
  <div class="cards">
    for gauge in @all_gauges { <GaugeCard gauge={gauge}/> }
  </div>
  if @is_adding { <NewGaugeDialog on.close={@is_adding = false}/> }
}

view GaugeCard(gauge: ShownGauge) {
  <a class="card stack" href="/gauges/{gauge.id}" aria-label="Gauge {gauge.details.serial}">
    <div class="card-head">
      <div class="two-lines">
        <strong>{gauge.details.serial}</strong>
        <small>{gauge.details.model}</small>
      </div>
      <Badge label={gauge.condition.label} tone={gauge.condition.tone}/>
    </div>
    <dl class="facts">
      <Fact label="Last check">{date_or_dash(gauge.checked_on)}</Fact>
      <Fact label="Next check">{date_or_dash(gauge.due_on)}</Fact>
    </dl>
  </a>
}
