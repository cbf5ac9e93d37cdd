// The rows that the server saves. A form shows the message that follows each `where`.
import fields
import time
import server/store
import ../share/pressure { Pressure }
import ../share/readings { Part, Parts, Reading, Readings }
import ../share/results { CheckResult }
import ../share/valve_kinds { ValveKind }

pub type UserName = Text
  where not it.is_blank() and it.char_count() <= 100, "Enter a name of up to 100 characters."

pub type Serial = Text
  where not it.is_blank() and it.char_count() <= 40, "Enter a serial number of up to 40 characters."

pub type Line = Text where it.char_count() <= 200, "Keep this to 200 characters."

pub type FilledLine = Text
  where not it.is_blank() and it.char_count() <= 200, "Fill this in, with up to 200 characters."

pub type Reason = Text
  where not it.is_blank() and it.char_count() <= 200, "Say why, in up to 200 characters."

pub type Note = Text where it.char_count() <= 1_000, "Keep the note to 1,000 characters."

// This catches a year that was typed with two digits.
pub type Day = time.Date where it.year >= 2000, "Enter a date in 2000 or later."

// ## Valves and gauges

pub data ValveDetails {
  serial: Serial,
  customer: FilledLine,
  address: FilledLine,
  phone: Line = "",
  location: Line = "",
  kind: ValveKind,
  parts: Parts,
}

pub ValveDetails is fields.Fields

pub data Valve { details: ValveDetails, is_retired: Bool = false }

pub data GaugeDetails { serial: Serial, model: Line = "" }
pub data Gauge { details: GaugeDetails, is_retired: Bool = false }

// ## Tests and checks
// These are numbered together, in the order that they're recorded. `day` is when the work was done,
// which may be earlier.

pub data Test {
  number: Int,
  day: Day,
  valve_id: Text,
  gauge_id: Text,
  technician_id: Text,
  readings: Readings,
  note: Note = "",
  recorded_at: Moment,
  corrections: List<Correction> = [],  // oldest first
  withdrawal: Withdrawal? = none,
}

// A correction changes either the readings or the gauge.
pub data Correction {
  was: Readings,  // all of the test's readings, as they were before
  reason: Reason,
  at: Moment,
  old_gauge_id: Text? = none,  // none unless it changed the gauge
}

pub fn Test.gauge_correction_count(self) -> Int {
  @corrections.count(it => it.old_gauge_id is not none)
}

// `error` is how far off the gauge was, in either direction.
pub data Check {
  number: Int,
  day: Day,
  gauge_id: Text,
  result: CheckResult,
  error: Pressure,
  note: Note = "",
  recorder_id: Text,
  recorded_at: Moment,
  withdrawal: Withdrawal? = none,
} where result is :good or error > 0

// A record that was made in error stays on show, but counts toward no verdict.
pub data Withdrawal {
  reason: Reason,
  by_id: Text,
  at: Moment,

  // The newest record's number at the time, which says what came first even if the clock is set
  // back. Earlier releases didn't save it.
  last_number: Int? = none,
}

// Where a record comes in time. Of two on one day, the one that was recorded later counts as later.
pub fn Test.place(self) -> (time.Date, Int) { (@day, @number) }
pub fn Check.place(self) -> (time.Date, Int) { (@day, @number) }

pub fn Check.is_good_for(self, gauge_id: Str) -> Bool {
  @result is :good and @withdrawal is none and @gauge_id == gauge_id
}

pub fn Check.is_failure_of(self, gauge_id: Str) -> Bool {
  @result is :failed and @withdrawal is none and @gauge_id == gauge_id
}

// ## What earlier releases saved
// They had one minimum for each valve and one reading for each test, and no parts.

pub fn only_part(minimum: Pressure) -> Part { Part { name: "Reading", minimum } }

data ValveDetailsV1 {
  serial: Serial,
  customer: FilledLine,
  address: FilledLine,
  phone: Line = "",
  location: Line = "",
  kind: ValveKind,
  minimum: Pressure,
}

pub ValveDetailsV1 is store.Row

pub ValveDetails is store.Row {
  version = 2
  fn upgrade(take old: ValveDetailsV1) -> ValveDetails {
    ValveDetails {
      serial: old.serial,
      customer: old.customer,
      address: old.address,
      phone: old.phone,
      location: old.location,
      kind: old.kind,
      parts: [only_part(old.minimum)],
    }
  }
}

data TestV1 {
  number: Int,
  day: Day,
  valve_id: Text,
  gauge_id: Text,
  technician_id: Text,
  minimum: Pressure,
  reading: Pressure,
  note: Note = "",
  recorded_at: Moment,
  corrections: List<CorrectionV1> = [],
  withdrawal: Withdrawal? = none,
}

data CorrectionV1 { was: Pressure, reason: Reason, at: Moment }

pub TestV1 is store.Row

pub Test is store.Row {
  version = 2
  fn upgrade(take old: TestV1) -> Test {
    part = only_part(old.minimum)
    Test {
      number: old.number,
      day: old.day,
      valve_id: old.valve_id,
      gauge_id: old.gauge_id,
      technician_id: old.technician_id,
      readings: [Reading { part, psi: old.reading }],
      note: old.note,
      recorded_at: old.recorded_at,
      corrections: old.corrections.map(it => Correction {
        was: [Reading { part, psi: it.was }],
        reason: it.reason,
        at: it.at,
      }),
      withdrawal: old.withdrawal,
    }
  }
}
