// The form that a technician fills in at the valve.
import editing { Draft }
import router
import ../../src/account
import ../../src/gauges
import ../../src/valve_tests { NewTest }
import ../../src/valves
import ./gauge_field { GaugeField }
import ./layout { Field, FormButtons, Shell }
import ./reading_fields { ReadingFields }

view RecordScreen(id: Text) at "/valves/{id}/record" in Shell {
  live valve = await Server.valves.one(id)
  live all_gauges = await Server.gauges.list()
  live last_gauge = await Server.valve_tests.my_last_gauge()
  live today = await Server.account.today()
  live offered = @all_gauges.filter(gauge => gauge.condition is not :retired)
  live usual = @offered.first_where(it => @last_gauge == it.id and it.condition is not :failed)
  var draft = Draft<NewTest>.blank().preset((edit new) => {
    new.day.set(@today)
    if @usual is some(gauge) { new.gauge_id.set(gauge.id) }
  })

  <title>"Record a test"</title>
  <hgroup>
    <h1>"Record a test"</h1>
    <p>"{@valve.details.customer} · Valve {@valve.details.serial} · {@valve.details.address}"</p>
  </hgroup>
  <form
    class="card short-form"
    edits={edit @draft}
    key={id}
    on.submit={
      number = await Server.valve_tests.record(id, form)
      router.replace("/tests/{number}")
    }
  >
    <ReadingFields parts={@valve.details.parts}/>
    <GaugeField offered={@offered} chosen_id={@draft.gauge_id.text()} value={edit @draft.gauge_id}/>
    <Field label="Date of the test" type="date" value={edit @draft.day} required/>
    <div><label>"Note" <textarea value={edit @draft.note}></textarea></label></div>
    <FormButtons save="Record test" on.cancel={router.push("/valves/{id}")}/>
  </form>
}
