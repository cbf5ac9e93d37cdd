// Showing a test with what it now counts for, as a row of a list or as its report.
part of valve_tests

import fields
import time { Date }
import ../share/pressure { Pressure, Psi }
import ../share/readings { Readings }
import ../share/results { Verdict }
import ./access { TestAction }
import ./account
import ./checks { ShownCheck, ShownWithdrawal }
import ./locks { Lock }
import ./valves { ValveDetails }

pub data ListedTest {
  key number: Int,
  day: Date,
  valve_id: Text,
  valve: Text,
  customer: Text,
  gauge_id: Text,
  gauge: Text,
  technician: Text,
  part: Text,  // whose reading is the closest, as given by the next three
  reading: Pressure,
  minimum: Pressure,
  margin: Psi,
  verdict: Verdict,
}

pub ListedTest is fields.Fields

pub data Report {
  test: ListedTest,
  readings: Readings,
  valve: ValveDetails,
  note: Text,
  recorded_at: Moment,
  good_through: Date,  // if it counts as a pass
  gauge_checked_on: Date?,
  failure: ShownCheck?,     // the worst that has had it reexamined
  later_test: ListedTest?,  // the valve's latest, if that came after this one
  corrections: List<ShownCorrection>,
  withdrawal: ShownWithdrawal?,
  lock: Lock,
  allowed: List<TestAction>,
}

pub data ShownCorrection { change: Change, reason: Text, at: Moment }

// A gauge is given by its serial number.
pub type Change = readings(was: Readings, became: Readings) | gauge(was: Text, became: Text)

pub fn listed(db: State, user: User, test: Test, all_checks: [Check]) -> ListedTest {
  valve = access.valve(db, user, test.valve_id).details
  (part, reading) = readings.closest(test.readings)
  ListedTest {
    number: test.number,
    day: test.day,
    valve_id: test.valve_id,
    valve: valve.serial,
    customer: valve.customer,
    gauge_id: test.gauge_id,
    gauge: serial_of(db, user, test.gauge_id),
    technician: account.name_of(db, test.technician_id),
    part: part.name,
    reading,
    minimum: part.minimum,
    margin: pressure.margin(reading, part.minimum),
    verdict: verdicts.verdict(test, all_checks),
  }
}

// The newest comes first.
export query of_valve(user: User, db: State, valve_id: Text) -> List<ListedTest> {
  all_checks = access.checks(db, user)
  newest_first =
    access.tests_of_valve(db, user, valve_id).sorted_by(test => test.place()).reversed()
  newest_first.map(test => listed(db, user, test, all_checks))
}

export query report(user: User, db: State, number: Int) -> Report {
  claim if succeeds and db.tests.row(number) is some(saved) {
    db.gauges.row(saved.gauge_id)?.details.serial == result.test.gauge
      and shows_every_gauge(db, saved, result.corrections)
  }

  (test, all_checks) = (access.test(db, user, number), access.checks(db, user))
  Report {
    test: listed(db, user, test, all_checks),
    readings: test.readings,
    valve: access.valve(db, user, test.valve_id).details,
    note: test.note,
    recorded_at: test.recorded_at,
    good_through: calendar.year_after(test.day),
    gauge_checked_on: verdicts.checked_on(test, all_checks),
    failure: verdicts.worst_failure(test, all_checks).map(check => checks.shown(db, user, check)),
    later_test: later_test(db, user, test).map(later => listed(db, user, later, all_checks)),
    corrections: shown_corrections(db, user, test),
    withdrawal: test.withdrawal.map(it => checks.shown_withdrawal(db, it)),
    lock: locks.lock(test, all_checks),
    allowed: access.allowed_on_test(db, user, test),
  }
}

fn later_test(db: State, user: User, test: Test) -> Test? {
  latest_tests = standing.latest_tests(access.tests_of_valve(db, user, test.valve_id))
  latest = try latest_tests.get(test.valve_id)
  if latest.place() > test.place() { latest } else { none }
}

// Whether each correction is listed in its place with its reason, and with any gauge that it
// replaced.
spec fn shows_every_gauge(db: State, test: Test, shown: [ShownCorrection]) -> Bool {
  shown.size == test.corrections.size and every i, correction in test.corrections {
    shown[i].reason == correction.reason
      and shown[i].at == correction.at
      and if correction.old_gauge_id is some(id) {
        shown[i].change is :gauge(was, _) and db.gauges.row(id)?.details.serial == was
      }
  }
}

fn shown_corrections(db: State, user: User, test: Test) -> List<ShownCorrection> {
  claim if succeeds { shows_every_gauge(db, test, result) }

  var shown = List<ShownCorrection>()
  for i, correction in test.corrections {
    later = test.corrections[i + 1..]
    change: Change = match correction.old_gauge_id {
      some(was) => {
        became =
          later.first_where(it => it.old_gauge_id is not none)?.old_gauge_id else test.gauge_id
        :gauge(was: serial_of(db, user, was), became: serial_of(db, user, became))
      }
      none => :readings(was: correction.was, became: later.first()?.was else test.readings)
    }

    shown.push(ShownCorrection { change, reason: correction.reason, at: correction.at })
  }

  shown
}

fn serial_of(db: State, user: User, gauge_id: Str) -> Text {
  access.gauge(db, user, gauge_id).details.serial
}
