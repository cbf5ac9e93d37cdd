// Recording a valve's test, and showing it with what it now counts for.
import calls
import fields
import time { Date }
import server/backend { Now, ServerZone, User }
import ../share/pressure { Pressure, Psi }
import ../share/readings { Readings }
import ../share/results { Verdict }
import ./access
import ./access { TestAction }
import ./account
import ./calendar
import ./checks { ShownCheck, ShownWithdrawal }
import ./entries { NewReading }
import ./gauge_use
import ./locks { Lock }
import ./paperwork
import ./records { Check, Day, Note, Test }
import ./roles { Role }
import ./standing
import ./state { State }
import ./valves { ValveDetails }
import ./verdicts

pub data NewTest { gauge_id: Text, day: Day, note: Note = "" }

pub data ListedTest {
  key number: Int,
  day: Date,
  valve_id: Text,
  valve: Text,
  customer: Text,
  gauge_id: Text,
  gauge: Text,
  technician: Text,
  part: Text,  // whose reading is the closest, as given by the next three
  reading: Pressure,
  minimum: Pressure,
  margin: Psi,
  verdict: Verdict,
}

pub ListedTest is fields.Fields

pub data Report {
  test: ListedTest,
  readings: Readings,
  valve: ValveDetails,
  note: Text,
  recorded_at: Moment,
  good_through: Date,  // if it counts as a pass
  gauge_checked_on: Date?,
  failure: ShownCheck?,     // the worst that has had it reexamined
  later_test: ListedTest?,  // the valve's latest, if that came after this one
  corrections: List<ShownCorrection>,
  withdrawal: ShownWithdrawal?,
  lock: Lock,
  allowed: List<TestAction>,
}

pub data ShownCorrection { change: Change, reason: Text, at: Moment }

// A gauge is given by its serial number.
pub type Change = readings(was: Readings, became: Readings) | gauge(was: Text, became: Text)

pub fn listed(db: State, user: User, test: Test, all_checks: [Check]) -> ListedTest {
  valve = access.valve(db, user, test.valve_id).details
  (part, reading) = readings.closest(test.readings)
  ListedTest {
    number: test.number,
    day: test.day,
    valve_id: test.valve_id,
    valve: valve.serial,
    customer: valve.customer,
    gauge_id: test.gauge_id,
    gauge: serial_of(db, user, test.gauge_id),
    technician: account.name_of(db, test.technician_id),
    part: part.name,
    reading,
    minimum: part.minimum,
    margin: pressure.margin(reading, part.minimum),
    verdict: verdicts.verdict(test, all_checks),
  }
}

// The newest comes first.
export query of_valve(user: User, db: State, valve_id: Text) -> List<ListedTest> {
  all_checks = access.checks(db, user)
  newest_first =
    access.tests_of_valve(db, user, valve_id).sorted_by(test => test.place()).reversed()
  newest_first.map(test => listed(db, user, test, all_checks))
}

export query report(user: User, db: State, number: Int) -> Report {
  claim if succeeds and db.tests.row(number) is some(saved) {
    db.gauges.row(saved.gauge_id)?.details.serial == result.test.gauge
      and shows_every_gauge(db, saved, result.corrections)
  }

  (test, all_checks) = (access.test(db, user, number), access.checks(db, user))
  Report {
    test: listed(db, user, test, all_checks),
    readings: test.readings,
    valve: access.valve(db, user, test.valve_id).details,
    note: test.note,
    recorded_at: test.recorded_at,
    good_through: calendar.year_after(test.day),
    gauge_checked_on: verdicts.checked_on(test, all_checks),
    failure: verdicts.worst_failure(test, all_checks).map(check => checks.shown(db, user, check)),
    later_test: later_test(db, user, test).map(later => listed(db, user, later, all_checks)),
    corrections: shown_corrections(db, user, test),
    withdrawal: test.withdrawal.map(it => checks.shown_withdrawal(db, it)),
    lock: locks.lock(test, all_checks),
    allowed: access.allowed_on_test(db, user, test),
  }
}

fn later_test(db: State, user: User, test: Test) -> Test? {
  latest_tests = standing.latest_tests(access.tests_of_valve(db, user, test.valve_id))
  latest = try latest_tests.get(test.valve_id)
  if latest.place() > test.place() { latest } else { none }
}

// Whether each correction is listed in its place with its reason, and with any gauge that it
// replaced.
spec fn shows_every_gauge(db: State, test: Test, shown: [ShownCorrection]) -> Bool {
  shown.size == test.corrections.size and every i, correction in test.corrections {
    shown[i].reason == correction.reason
      and shown[i].at == correction.at
      and if correction.old_gauge_id is some(id) {
        shown[i].change is :gauge(was, _) and db.gauges.row(id)?.details.serial == was
      }
  }
}

fn shown_corrections(db: State, user: User, test: Test) -> List<ShownCorrection> {
  claim if succeeds { shows_every_gauge(db, test, result) }

  var shown = List<ShownCorrection>()
  for i, correction in test.corrections {
    later = test.corrections[i + 1..]
    change: Change = match correction.old_gauge_id {
      some(was) => {
        became =
          later.first_where(it => it.old_gauge_id is not none)?.old_gauge_id else test.gauge_id
        :gauge(was: serial_of(db, user, was), became: serial_of(db, user, became))
      }
      none => :readings(was: correction.was, became: later.first()?.was else test.readings)
    }

    shown.push(ShownCorrection { change, reason: correction.reason, at: correction.at })
  }

  shown
}

fn serial_of(db: State, user: User, gauge_id: Str) -> Text {
  access.gauge(db, user, gauge_id).details.serial
}

// A technician mostly carries one gauge, so the form starts with the one that they used last.
export query my_last_gauge(user: User, db: State) -> Text? {
  access.own_last_test(db, user)?.gauge_id
}

export mutation record(
  user: User,
  edit db: State,
  now: Now,
  zone: ServerZone,
  valve_id: Text,
  entry: NewTest,
  typed: List<NewReading>,
) -> Int {
  spec is_valid = (old db).valves.row(valve_id) is some(stored)
    and not access.open_valve(user, stored).is_retired
    and (old db).gauges.row(entry.gauge_id)?.is_retired == false
    and entry.day <= calendar.today(now, zone)
    and entries.fit(typed, access.open_valve(user, stored).details.parts)
    and (entries.has_a_failure(typed, access.open_valve(user, stored).details.parts)
      or (entries.has_every_part(typed, access.open_valve(user, stored).details.parts)
        and not refuses_a_pass(
          valve_id,
          entry,
          access.tests_of_valve(old db, user, valve_id),
          access.checks(old db, user),
        )))

  claim if user.role == Role.technician.rank() or user.role == Role.admin.rank() {
    succeeds == is_valid
  }

  claim if succeeds {
    db.tests.row(result) is some(test)
      and (test.valve_id, test.gauge_id, test.day) == (valve_id, entry.gauge_id, entry.day)
      and entries.are_saved_as(typed, test.readings)
      and test.note == entry.note
      and test.corrections.is_empty()
      and test.withdrawal is none
      and db.tests.differs_only_at((old db).tests, result)
  }

  access.permit(user, :record_tests)
  valve = access.valve(db, user, valve_id)
  if valve.is_retired { fail calls.invalid("The office has retired this valve.") }
  calendar.check_has_come(entry.day, calendar.today(now, zone))
  if not entries.fit(typed, valve.details.parts) {
    fail calls.invalid(
      "The office has changed this valve's parts. Check each reading, and try again."
    )
  }

  taken = entries.whole_test(entries.place(typed, valve.details.parts))
  number = db.take_number()
  test = Test {
    number,
    day: entry.day,
    valve_id,
    gauge_id: entry.gauge_id,
    technician_id: user.id,
    readings: taken,
    note: entry.note,
    recorded_at: now,
  }

  check_gauge_was_fit(db, user, test)
  check_need_not_wait(db, user, test)
  db.tests.insert(number, test)
  number
}

spec fn refuses_a_pass(valve_id: Str, entry: NewTest, tests: [Test], all_checks: [Check]) -> Bool {
  would_clear_valve = standing.latest_tests(tests).get(valve_id) is some(latest)
    and latest.day <= entry.day
    and verdicts.verdict(latest, all_checks) is :recalled | :failed
  is_reexamined_later = any failure in all_checks {
    failure.is_failure_of(entry.gauge_id)
      and entry.day < failure.day
      and not any good in all_checks {
        good.is_good_for(entry.gauge_id) and entry.day < good.day < failure.day
      }
  }

  was_out_of_use = gauge_use.had_failed(entry.gauge_id, all_checks, entry.day)
  was_out_of_use or (would_clear_valve and is_reexamined_later)
}

fn check_gauge_was_fit(db: State, user: User, test: Test) {
  if access.gauge(db, user, test.gauge_id).is_retired {
    fail calls.invalid("The office has retired that gauge.", field: "gauge_id")
  }

  // Refusing a failing reading would leave its valve in date.
  is_pass = readings.pass(test.readings)
  if is_pass and gauge_use.had_failed(test.gauge_id, access.checks(db, user), test.day) {
    fail calls.invalid(
      "That gauge had failed its check by then. Test the valve again with another.",
      field: "gauge_id",
    )
  }
}

fn check_need_not_wait(db: State, user: User, test: Test) {
  saved = access.tests_of_valve(db, user, test.valve_id)
  if paperwork.must_wait(test, saved, access.checks(db, user)) {
    fail calls.invalid(
      "This valve needs a retest with a sound gauge. This paperwork can be entered afterwards."
    )
  }
}
