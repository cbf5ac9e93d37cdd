// The dialogs in which the office adds a valve, and edits one.
import editing { Draft }
import router
import ../../share/valve_kinds { ValveKind }
import ../../src/valves { ValveDetails }
import ./layout { Field, FormButtons, FormDialog }

pub view NewValveDialog(on.close) {
  var draft = Draft<ValveDetails>.blank().preset((edit new) => {
    new.kind.set(:reduced_pressure)
    new.minimum.set(ValveKind.reduced_pressure.usual_minimum)
  })

  <FormDialog title="Add a valve" on.close={on.close()}>
    <form
      edits={edit @draft}
      key={1}
      on.submit={
        id = await Server.valves.add(form)
        router.push("/valves/{id}")
      }
    >
      <ValveFields valve={edit @draft} suggests_minimum={true}/>
      <FormButtons save="Add valve" on.cancel={on.close()}/>
    </form>
  </FormDialog>
}

pub view EditValveDialog(id: Text, details: ValveDetails, on.close) {
  var draft = Draft.of(details)

  <FormDialog title="Edit {details.serial}" on.close={on.close()}>
    <form
      edits={edit @draft}
      key={id}
      on.submit={
        await Server.valves.update(id, form)
        on.close()
      }
    >
      <ValveFields valve={edit @draft} suggests_minimum={false}/>
      <p class="muted">"Tests that are already recorded keep the minimum that they had."</p>
      <FormButtons save="Save" on.cancel={on.close()}/>
    </form>
  </FormDialog>
}

view ValveFields(edit valve: Draft<ValveDetails>, suggests_minimum: Bool) {
  var has_typed_minimum = false

  fn suggest_minimum() {
    if suggests_minimum and not @has_typed_minimum and @valve.kind.value() is some(kind) {
      @valve.minimum.set(kind.usual_minimum)
    }
  }

  <div class="field-pair">
    <Field label="Customer" value={edit @valve.customer} required/>
    <Field label="Phone" type="tel" value={edit @valve.phone}/>
  </div>
  <Field label="Address" value={edit @valve.address} required/>
  <div class="field-pair">
    <Field label="Serial number" value={edit @valve.serial} required autocomplete="off"/>
    <Field label="Where on the site" value={edit @valve.location}/>
    <label>
      "Kind"
      <select value={edit @valve.kind} on.change={suggest_minimum()}>
        for kind in ValveKind.all { <option value={kind.name}>{kind.label}</option> }
      </select>
    </label>
    <Field
      label="Minimum (psi)"
      inputmode="decimal"
      value={edit @valve.minimum}
      required
      on.input={@has_typed_minimum = true}
    />
  </div>
}
