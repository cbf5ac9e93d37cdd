// Calls that many scenes make. One that ends in "ing" is only built, for any client to send.
import calls { ExportCall, Seen }
import server/scenarios { TestClient }
import ../../share/pressure { Pressure }
import ../../share/readings { usual_parts }
import ../../share/results { CheckResult }
import ../checks { NewCheck }
import ../corrections
import ../entries { NewReading }
import ../gauges
import ../records { GaugeDetails, Note, Reason }
import ../valve_tests { NewTest }
import ../valves
import ./samples { date, details_of }

pub fn add_gauge(by: TestClient, serial: Str) -> Text {
  by.send(Server.gauges.add(GaugeDetails { serial }))
}

pub fn add_valve(by: TestClient, serial: Str, minimum: Pressure = 5.0) -> Text {
  by.send(Server.valves.add(details_of(serial, minimum)))
}

// The check is a good one unless it has an error.
pub fn checking(gauge_id: Str, on: Str, error: Pressure? = none) -> ExportCall<Int> {
  result: CheckResult = if error is none { :good } else { :failed }
  Server.checks.record(gauge_id, NewCheck { day: date(on), result, error })
}

// This is for a valve whose only part is named "Reading".
pub fn recording(
  valve: Str,
  gauge_id: Str,
  on: Str,
  psi: Pressure,
  note: Note = "",
) -> ExportCall<Int> {
  Server.valve_tests.record(valve, NewTest { gauge_id, day: date(on), note }, [
    NewReading { part: "Reading", psi },
  ])
}

// Names each pressure after the usual part in its place.
pub fn named(pressures: [Pressure?]) -> List<NewReading> {
  List.filled_by(pressures.size, i => NewReading { part: usual_parts[i].name, psi: pressures[i] })
}

// This is for a test whose only part is named "Reading".
pub fn correcting(number: Int, seen: Pressure, reading: Pressure) -> ExportCall<()> {
  Server.corrections.correct(
    number,
    Seen.of([some(seen)]),
    [NewReading { part: "Reading", psi: reading }],
    "A slip",
  )
}

// `seen` is how many times its gauge has been corrected before.
pub fn correcting_gauge(
  number: Int,
  gauge_id: Str,
  seen: Int = 0,
  reason: Reason = "Borrowed Bo's gauge",
) -> ExportCall<()> {
  Server.corrections.correct_gauge(number, Seen.of(seen), gauge_id, reason)
}

// `seen` is how many times it has been corrected, in either way.
pub fn withdrawing(number: Int, seen: Int = 0) -> ExportCall<()> {
  Server.corrections.withdraw(number, Seen.of(seen), "Wrong valve")
}
