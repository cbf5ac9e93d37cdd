// One valve.
import widgets/dialog
import ../../src/account
import ../../src/valves { ValveDetails }
import ./layout { Fact, Shell }
import ./valve_form { EditValveDialog }

view ValveScreen(id: Text) at "/valves/{id}" in Shell {
  live valve = await Server.valves.one(id)
  live allowed = await Server.account.allowed()
  live details = @valve.details
  var is_editing = false

  <title>"{@details.customer}, {@details.serial}"</title>
  <header>
    <hgroup>
      <h1>{@details.customer}</h1>
      <p>"Valve {@details.serial} · {@details.address}"</p>
    </hgroup>
    if @allowed.has(:keep_valves) {
      <RetireButton id={id} is_retired={@valve.is_retired}/>
      <button on.click={@is_editing = true}>"Edit"</button>
    }
  </header>
  <ValveFacts details={@details}/>
  if @is_editing {
    <EditValveDialog id={id} details={@details} on.close={@is_editing = false}/>
  }
}

view RetireButton(id: Text, is_retired: Bool) {
  fn retire() {
    detail = "It keeps its history, but won't come due or be on the retest list."
    if await dialog.confirm("Retire this valve?", detail: detail, accept: "Retire it") {
      await Server.valves.set_retired(id, true)
    }
  }

  if is_retired {
    <button on.click={await Server.valves.set_retired(id, false)}>"Put back in service"</button>
  } else {
    <button class="ghost" on.click={await retire()}>"Retire"</button>
  }
}

view ValveFacts(details: ValveDetails) {
  <dl class="facts">
    <Fact label="Kind">{details.kind.label}</Fact>
    <Fact label="Minimum">"{details.minimum} psi"</Fact>
    if not details.location.is_blank() { <Fact label="Where on the site">{details.location}</Fact> }
    if not details.phone.is_blank() {
      <Fact label="Phone"><a href="tel:{details.phone}">{details.phone}</a></Fact>
    }
  </dl>
}
