// The rows that the server saves. A form shows the message that follows each `where`.
import fields
import ../share/pressure { Pressure }
import ../share/valve_kinds { ValveKind }

pub type UserName = Text
  where not it.is_blank() and it.char_count() <= 100, "Enter a name of up to 100 characters."

pub type Serial = Text
  where not it.is_blank() and it.char_count() <= 40, "Enter a serial number of up to 40 characters."

pub type Line = Text where it.char_count() <= 200, "Keep this to 200 characters."

pub type FilledLine = Text
  where not it.is_blank() and it.char_count() <= 200, "Fill this in, with up to 200 characters."

// ## Valves and gauges

pub data ValveDetails {
  serial: Serial,
  customer: FilledLine,
  address: FilledLine,
  phone: Line = "",
  location: Line = "",
  kind: ValveKind,
  minimum: Pressure,
}

pub ValveDetails is fields.Fields

pub data Valve { details: ValveDetails, is_retired: Bool = false }

pub data Gauge { serial: Serial, model: Line, is_retired: Bool = false }
