// The office that scenes start from. It's October 1, 2026. Olga is in the office, and Ann is a
// technician. There are valves A, B and C, and gauges G and H. Start from the last of these stages
// that suits, since each adds to the one before:
// - `open_office`: nothing has been recorded.
// - `after_june`: G and H had good checks on June 1.
// - `after_july`: Ann read 5.20 on A with G on July 1.
// - `after_september`: G failed on September 1 by 0.30, so A needs a retest.
import calls { Edit, ExportCall, Seen }
import server/scenarios { TestClient }
import ../../share/pressure { Pressure }
import ../../share/readings { Part, Parts }
import ../../share/results { Status, Verdict }
import ../account
import ../corrections
import ../main { set_today }
import ../records { Reason, ValveDetails }
import ../retests
import ../valve_tests { NewTest, Report }
import ../valves
import ./requests { add_gauge, checking, named, recording }
import ./samples { date, details_of }
import ./users { invited, joined }

pub data Office { olga: TestClient, ann: TestClient, a: Text, b: Text, c: Text, g: Text, h: Text }

// ## Stages

const one_part: Parts = [Part { name: "Reading", minimum: 5.0 }]

// These are the records' numbers, which follow the two good checks'.
pub const july_pass = 3
pub const september_failure = 4

pub fn open_office(parts: Parts = one_part) -> Office {
  set_today("10-01")
  (olga, _) = invited("olga", :office)
  ids = ["A", "B", "C"].map(serial => {
    olga.send(Server.valves.add(ValveDetails { ..details_of(serial), parts }))
  })

  (g, h) = (add_gauge(olga, "G"), add_gauge(olga, "H"))
  Office { olga, ann: joined("ann"), a: ids[0], b: ids[1], c: ids[2], g, h }
}

pub fn after_june(parts: Parts = one_part) -> Office {
  office = open_office(parts)
  _ = (office.check(office.g, "06-01"), office.check(office.h, "06-01"))
  office
}

pub fn after_july() -> Office {
  office = after_june()
  expect office.record(office.a, office.g, "07-01", 5.2) == july_pass
  office
}

pub fn after_september() -> Office {
  office = after_july()
  expect office.fail_g() == september_failure
  expect office.olga.send(Server.account.today()) == date("10-01") and office.retest_list() == ["A"]
  office
}

// ## Doing its work

// Ann records the test, unless it's `by` someone else. The valve has to have one part.
pub fn Office.record(
  self,
  valve: Str,
  gauge: Str,
  on: Str,
  psi: Pressure,
  by: TestClient? = none,
) -> Int {
  (by else @ann).send(recording(valve, gauge, on, psi))
}

// The valve has to have the usual parts, which `pressures` are in the order of.
pub fn Office.record_parts(
  self,
  valve: Str,
  gauge_id: Str,
  on: Str,
  pressures: [Pressure?],
  by: TestClient? = none,
) -> Int {
  entry = NewTest { gauge_id, day: date(on) }
  (by else @ann).send(Server.valve_tests.record(valve, entry, named(pressures)))
}

// This corrects a test of the usual parts, going by its readings as they are now.
pub fn Office.correcting_parts(
  self,
  number: Int,
  pressures: [Pressure?],
  reason: Reason = "A slip",
) -> ExportCall<()> {
  Server.corrections.correct(number, Seen.of(@pressures(number)), named(pressures), reason)
}

pub fn Office.setting_parts(self, valve: Str, parts: Parts) -> ExportCall<ValveDetails> {
  details = @olga.send(Server.valves.one(valve)).details
  Server.valves.update(valve, Edit.of(details, ValveDetails { ..details, parts }))
}

pub fn Office.set_parts(self, valve: Str, parts: Parts) {
  _ = @olga.send(@setting_parts(valve, parts))
}

// The check is a good one unless it has an error.
pub fn Office.check(self, gauge: Str, on: Str, error: Pressure? = none) -> Int {
  @olga.send(checking(gauge, on, error))
}

pub fn Office.fail_g(self) -> Int { @check(@g, "09-01", error: 0.3) }

// ## Asking about it

pub fn Office.report(self, number: Int) -> Report { @olga.send(Server.valve_tests.report(number)) }

pub fn Office.verdict(self, number: Int) -> Verdict { @report(number).test.verdict }

pub fn Office.pressures(self, number: Int) -> List<Pressure?> {
  readings.pressures(@report(number).readings)
}

pub fn Office.status(self, valve: Str) -> Status { @olga.send(Server.valves.one(valve)).status }

// The valves' serial numbers, in the list's order.
pub fn Office.retest_list(self) -> List<Text> {
  @olga.send(Server.retests.list()).map(it => it.test.valve)
}
