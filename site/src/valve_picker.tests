import ../../share/results { Status }
import ../../share/valve_kinds { ValveKind }
import ../../src/valves { ValveDetails }

// These are small, so that a serial number is often part of another, or of an address.
type Number = Int where 0 <= it <= 120

fn valve_numbered(number: Int, status: Status, house: Int) -> ListedValve {
  ListedValve {
    id: "{number}",
    details: ValveDetails {
      serial: if number % 2 == 0 { "{number}" } else { "RP {number}" },
      customer: "Hospital",
      address: "{house} Mill Road",
      kind: :double_check,
      parts: ValveKind.double_check.usual_parts(),
    },
    status,
    tested_on: none,
    due_on: none,
  }
}

test "any valve in service comes first when its serial number is typed" (
  drawn: Map<Number, (Status, Number)>,
) {
  all_valves = drawn.map((number, (status, house)) => valve_numbered(number, status, house))
  for valve in all_valves {
    serial = valve.details.serial
    for typed in [copy serial, " {serial.lower_ascii()} ", "hospital {serial}"] {
      found = best_matches(all_valves, typed).map(it => it.id)
      if valve.status is :retired {
        expect not found.has(valve.id)
      } else {
        expect found.first() == valve.id
      }
    }
  }
}
