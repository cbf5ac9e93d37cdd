// One gauge, with its checks.
import icons { Icon }
import locale
import ../../src/account
import ../../src/checks { ShownCheck }
import ../../src/gauges
import ./check_form { CheckDialog }
import ./gauge_form { EditGaugeDialog }
import ./layout { Shell }
import ./pieces { Badge, Fact, RetireButton, date_or_dash }

view GaugeScreen(id: Text) at "/gauges/{id}" in Shell {
  live gauge = await Server.gauges.one(id)
  live its_checks = await Server.checks.of_gauge(id)
  live today = await Server.account.today()
  live allowed = await Server.account.allowed()
  live details = @gauge.details
  var is_editing = false
  var is_checking = false

  <title>"Gauge {@details.serial}"</title>
  <header>
    <hgroup><h1>"Gauge {@details.serial}"</h1><p>{@details.model}</p></hgroup>
    if @allowed.has(:keep_gauges) {
      <RetireButton
        is_retired={@gauge.condition is :retired}
        question="Retire this gauge?"
        detail="It keeps its history, but no more tests can be recorded with it."
        on.change={await Server.gauges.set_retired(id, value)}
      />
      <button on.click={@is_editing = true}>"Edit"</button>
    }
    if @allowed.has(:record_checks) {
      <button class="primary" on.click={@is_checking = true}>
        <Icon name={icons.badge_check}/>"Record a check"
      </button>
    }
  </header>
  <dl class="facts">
    <Fact label="Condition">
      <Badge label={@gauge.condition.label} tone={@gauge.condition.tone}/>
    </Fact>
    <Fact label="Last check">{date_or_dash(@gauge.checked_on)}</Fact>
    <Fact label="Next check">{date_or_dash(@gauge.due_on)}</Fact>
    <Fact label="Tests"><a href="/tests?filter=gauge:{id}">"See its tests"</a></Fact>
  </dl>
  <section>
    <h2>"Checks"</h2>
    if @its_checks.is_empty() { <p class="empty">"This gauge hasn't been checked yet."</p> }
    <ul class="list checks">
      for check in @its_checks { <CheckRow check={check}/> }
    </ul>
  </section>
  if @is_checking {
    <CheckDialog
      gauge={@gauge}
      its_checks={@its_checks}
      today={@today}
      on.close={@is_checking = false}
    />
  }
  if @is_editing {
    <EditGaugeDialog id={id} details={@details} on.close={@is_editing = false}/>
  }
}

view CheckRow(check: ShownCheck) {
  <li>
    <div>
      <a href="/checks/{check.number}">{locale.date(check.day)}</a>
      <small>
        "Recorded by {check.recorder}"
        if not check.note.is_blank() { " · {check.note}" }
      </small>
    </div>
    if check.withdrawal is not none {
      <Badge label="Withdrawn" tone="muted"/>
    } else if check.result is :failed {
      <Badge label="Failed, off by {check.error} psi" tone="danger"/>
    } else if check.error > 0 {
      <Badge label="Good, within {check.error} psi" tone="success"/>
    } else {
      <Badge label="Good" tone="success"/>
    }
  </li>
}
