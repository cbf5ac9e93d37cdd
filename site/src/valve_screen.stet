// One valve, with its tests.
import icons { Icon }
import ../../src/account
import ../../src/valve_tests
import ../../src/valves { ListedValve }
import ./layout { Shell }
import ./pieces { Badge, Fact, RetireButton }
import ./test_table { TestTable }
import ./valve_form { EditValveDialog }
import ./valve_table { due_text }

view ValveScreen(id: Text) at "/valves/{id}" in Shell {
  live valve = await Server.valves.one(id)
  live its_tests = await Server.valve_tests.of_valve(id)
  live gaps = await Server.valves.gaps(id)
  live allowed = await Server.account.allowed()
  live details = @valve.details
  var is_editing = false

  <title>"{@details.customer}, {@details.serial}"</title>
  <header>
    <hgroup>
      <h1>{@details.customer}</h1>
      <p>"Valve {@details.serial} · {@details.address}"</p>
    </hgroup>
    if @allowed.has(:keep_valves) {
      <RetireButton
        is_retired={@valve.status is :retired}
        question="Retire this valve?"
        detail="It keeps its history, but won't come due or be on the retest list."
        on.change={await Server.valves.set_retired(id, value)}
      />
      <button on.click={@is_editing = true}>"Edit"</button>
    }
    if @allowed.has(:record_tests) and @valve.status is not :retired {
      <a class="button primary" href="/valves/{id}/record">
        <Icon name={icons.clipboard_pen}/>"Record a test"
      </a>
    }
  </header>
  if @valve.status is :retest {
    <p class="alert danger">
      "The gauge that last passed this valve has failed a check, and the pass was too close to the minimum to stand. Test it again with a good gauge."
    </p>
  }
  for gap in @gaps key gap.part.name {
    <p class="alert warning gap">
      if gap.psi is some(psi) {
        "{gap.part.name} read {psi} psi in the latest test, which is below today's minimum of {gap.part.minimum} psi."
      } else {
        "The latest test has no reading for {gap.part.name}."
      }
    </p>
  }
  <ValveFacts valve={@valve}/>
  <section>
    <h2>"Tests"</h2>
    <TestTable
      tests={@its_tests}
      except="customer"
      label="Tests"
      empty="This valve hasn't been tested yet."
    />
  </section>
  if @is_editing {
    <EditValveDialog id={id} details={@details} on.close={@is_editing = false}/>
  }
}

view ValveFacts(valve: ListedValve) {
  details = valve.details

  <dl class="facts">
    <Fact label="Status"><Badge label={valve.status.label} tone={valve.status.tone}/></Fact>
    <Fact label="Next test">{due_text(valve)}</Fact>
    <Fact label="Kind">{details.kind.label}</Fact>
    for part in details.parts key part.name {
      <Fact label={part.name}>"At least {part.minimum} psi"</Fact>
    }
    if not details.location.is_blank() { <Fact label="Where on the site">{details.location}</Fact> }
    if not details.phone.is_blank() {
      <Fact label="Phone">
        if Href.tel(details.phone) is some(link) {
          <a href={link}>{details.phone}</a>
        } else {
          "{details.phone}"
        }
      </Fact>
    }
  </dl>
}
