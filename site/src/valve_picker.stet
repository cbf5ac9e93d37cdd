// The button that starts a test by asking which valve it's of.
import icons { Icon }
import router
import text_search
import widgets/combobox
import widgets/dialog
import ../../src/valves { ListedValve }
import ./pieces { Badge }

const most_offered = 8

pub view RecordButton() {
  var is_picking = false

  <button class="primary" on.click={@is_picking = true}>
    <Icon name={icons.clipboard_pen}/>"Record a test"
  </button>
  if @is_picking { <ValvePicker on.close={@is_picking = false}/> }
}

view ValvePicker(on.close) {
  var typed = ""
  live all_valves = Server.valves.list()

  <dialog.Dialog class="form-dialog valve-picker" aria-label="Which valve?" on.close={on.close()}>
    <h2>"Which valve?"</h2>
    <combobox.Combobox
      aria-label="Customer, address or serial number"
      placeholder="Customer, address or serial number"
      mode={:always_open}
      text={@typed}
      options={best_matches(@all_valves else [], @typed)}
      on.input={@typed = value}
      on.pick={router.push("/valves/{value.id}/record")}
    >
      view row(valve) {
        <div class="card-head">
          <div class="two-lines">
            <span>{valve.details.customer}</span>
            <small>"{valve.details.serial} · {valve.details.address}"</small>
          </div>
          <Badge label={valve.status.label} tone={valve.status.tone}/>
        </div>
      }
    </combobox.Combobox>
  </dialog.Dialog>
}

// A valve whose whole serial number was typed comes first. Then come the most urgent, since they're
// the likeliest to have just been tested.
fn best_matches(all_valves: [ListedValve], typed: Str) -> List<ListedValve> {
  words = typed.split(' ').list()
  var found = all_valves.filter(valve => {
    text = "{valve.details.customer} {valve.details.address} {valve.details.serial}"
    valve.status is not :retired and words.all(word => text_search.contains(text, word))
  })

  found.sort_by(valve => (-typed_size(valve.details.serial, typed), Int(valve.status)))
  found.truncate(most_offered)
  found
}

// This is 0 unless all of `serial` was typed. Its size lets "RP 3" come before "3".
fn typed_size(serial: Str, typed: Str) -> Int {
  if text_search.contains(" {typed} ", " {serial.trim()} ") { serial.trim().size } else { 0 }
}
