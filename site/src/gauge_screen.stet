// One gauge.
import ../../src/account
import ../../src/gauges
import ./gauge_form { EditGaugeDialog }
import ./layout { Shell }
import ./parts { Badge, Fact, RetireButton, date_or_dash }

view GaugeScreen(id: Text) at "/gauges/{id}" in Shell {
  live gauge = await Server.gauges.one(id)
  live allowed = await Server.account.allowed()
  live details = @gauge.details
  var is_editing = false

  <title>"Gauge {@details.serial}"</title>
  <header>
    <hgroup><h1>"Gauge {@details.serial}"</h1><p>{@details.model}</p></hgroup>
    if @allowed.has(:keep_gauges) {
      <RetireButton
        is_retired={@gauge.condition is :retired}
        question="Retire this gauge?"
        detail="It keeps its history, but no more tests can be recorded with it."
        on.change={await Server.gauges.set_retired(id, value)}
      />
      <button on.click={@is_editing = true}>"Edit"</button>
    }
  </header>
  <dl class="facts">
    <Fact label="Condition">
      <Badge label={@gauge.condition.label} tone={@gauge.condition.tone}/>
    </Fact>
    <Fact label="Last check">{date_or_dash(@gauge.checked_on)}</Fact>
    <Fact label="Next check">{date_or_dash(@gauge.due_on)}</Fact>
  </dl>
  if @is_editing {
    <EditGaugeDialog id={id} details={@details} on.close={@is_editing = false}/>
  }
}
