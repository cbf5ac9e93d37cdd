// The dialogs in which the office adds a gauge, and edits one.
import editing { Draft }
import router
import ../../src/gauges { GaugeDetails }
import ./layout { Field, FormButtons, FormDialog }

pub view NewGaugeDialog(on.close) {
  var draft = Draft<GaugeDetails>.blank()

  <FormDialog title="Add a gauge" on.close={on.close()}>
    <form
      edits={edit @draft}
      key={1}
      on.submit={
        id = await Server.gauges.add(form)
        router.push("/gauges/{id}")
      }
    >
      <GaugeFields gauge={edit @draft}/>
      <FormButtons save="Add gauge" on.cancel={on.close()}/>
    </form>
  </FormDialog>
}

pub view EditGaugeDialog(id: Text, details: GaugeDetails, on.close) {
  var draft = Draft.of(details)

  <FormDialog title="Edit {details.serial}" on.close={on.close()}>
    <form
      edits={edit @draft}
      key={id}
      on.submit={
        await Server.gauges.update(id, form)
        on.close()
      }
    >
      <GaugeFields gauge={edit @draft}/>
      <FormButtons save="Save" on.cancel={on.close()}/>
    </form>
  </FormDialog>
}

view GaugeFields(edit gauge: Draft<GaugeDetails>) {
  <Field label="Serial number" value={edit @gauge.serial} required autocomplete="off"/>
  <Field label="Make and model" value={edit @gauge.model}/>
}
