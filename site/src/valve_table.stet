// The cells of a table of valves, which several screens have.
import ../../src/valves { ListedValve, ValveDetails }
import ./pieces { Badge, Unbroken, date_or_dash }

// Draws the column whose field is `field`.
pub view ValveCell(valve: ListedValve, field: Text) {
  match field {
    "details.customer" => <CustomerCell id={valve.id} details={valve.details}/>
    "details.serial" => <SerialCell details={valve.details}/>
    "details.kind" => "{valve.details.kind.label}"
    "tested_on" => "{date_or_dash(valve.tested_on)}"
    "due_on" => "{due_text(valve)}"
    else => <Badge label={valve.status.label} tone={valve.status.tone}/>
  }
}

pub fn due_text(valve: ListedValve) -> Text {
  if valve.status is :retest | :failed | :untested { "Now" } else { date_or_dash(valve.due_on) }
}

pub view CustomerCell(id: Text, details: ValveDetails) {
  <div class="two-lines">
    <a class="row-link" href="/valves/{id}">{details.customer}</a>
    <small>{details.address}</small>
  </div>
}

pub view SerialCell(details: ValveDetails) {
  <div class="two-lines"><Unbroken text={details.serial}/><small>{details.location}</small></div>
}
