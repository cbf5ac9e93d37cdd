// The dialogs in which the office adds a valve, and edits one.
import editing { Draft }
import router
import ../../share/valve_kinds { ValveKind }
import ../../src/valves { ValveDetails }
import ./layout { Field, FormButtons, FormDialog }
import ./part_fields { PartFields }

pub view NewValveDialog(on.close) {
  var draft = Draft<ValveDetails>.blank().preset((edit new) => {
    new.kind.set(:reduced_pressure)
    new.parts.set(ValveKind.reduced_pressure.usual_parts())
  })

  <FormDialog title="Add a valve" on.close={on.close()}>
    <form
      edits={edit @draft}
      key={1}
      on.submit={
        id = await Server.valves.add(form)
        router.push("/valves/{id}")
      }
    >
      <ValveFields valve={edit @draft} is_new={true}/>
      <FormButtons save="Add valve" on.cancel={on.close()}/>
    </form>
  </FormDialog>
}

pub view EditValveDialog(id: Text, details: ValveDetails, on.close) {
  var draft = Draft.of(details)

  <FormDialog title="Edit {details.serial}" on.close={on.close()}>
    <form
      edits={edit @draft}
      key={id}
      on.submit={
        await Server.valves.update(id, form)
        on.close()
      }
    >
      <ValveFields valve={edit @draft} is_new={false}/>
      <p class="muted">
        "Tests that are already recorded keep the parts and minimums that they had."
      </p>
      <FormButtons save="Save" on.cancel={on.close()}/>
    </form>
  </FormDialog>
}

view ValveFields(edit valve: Draft<ValveDetails>, is_new: Bool) {
  var has_edited_parts = false

  fn use_usual_parts() {
    if @valve.kind.value() is some(kind) { @valve.parts.set(kind.usual_parts()) }
  }

  <div class="field-pair">
    <Field label="Customer" value={edit @valve.customer} required/>
    <Field label="Phone" type="tel" value={edit @valve.phone}/>
  </div>
  <Field label="Address" value={edit @valve.address} required/>
  <div class="field-pair">
    <Field label="Serial number" value={edit @valve.serial} required autocomplete="off"/>
    <Field label="Where on the site" value={edit @valve.location}/>
    <label>
      "Kind"
      <select
        value={edit @valve.kind}
        on.change={if is_new and not @has_edited_parts { use_usual_parts() }}
      >
        for kind in ValveKind.all { <option value={kind.name}>{kind.label}</option> }
      </select>
    </label>
  </div>
  <PartFields parts={edit @valve.parts} on.edit={@has_edited_parts = true}>
    if not is_new {
      <button type="button" on.click={use_usual_parts()}>"Use its kind's usual parts"</button>
    }
  </PartFields>
}
