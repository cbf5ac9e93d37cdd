// All of the office's gauges.
import icons { Icon }
import ../../src/account
import ../../src/gauges
import ./layout { Field, FormButtons, FormDialog, Shell }

view GaugesScreen() at "/" in Shell {
  live all_gauges = await Server.gauges.list()
  live allowed = await Server.account.allowed()
  var is_adding = false

  <title>"Gauges"</title>
  <header>
    <h1>"Gauges"</h1>
    if @allowed.has(:keep_gauges) {
      <button class="primary" on.click={@is_adding = true}>
        <Icon name={icons.plus}/>"Add a gauge"
      </button>
    }
  </header>
  if @all_gauges.is_empty() { <p class="empty">"The office hasn't added a gauge yet."</p> }
  <ul class="list">
    for gauge in @all_gauges {
      <li>
        <div><strong>{gauge.details.serial}</strong><small>{gauge.details.model}</small></div>
      </li>
    }
  </ul>
  if @is_adding { <NewGaugeDialog on.close={@is_adding = false}/> }
}

view NewGaugeDialog(on.close) {
  <FormDialog title="Add a gauge" on.close={on.close()}>
    <form
      on.submit={
        _ = await Server.gauges.add(form)
        on.close()
      }
    >
      <Field label="Serial number" name="serial" required autocomplete="off"/>
      <Field label="Make and model" name="model"/>
      <FormButtons save="Add gauge" on.cancel={on.close()}/>
    </form>
  </FormDialog>
}
