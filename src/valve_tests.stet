// Recording a valve's test.
import calls
import server/backend { Now, ServerZone, User }
import ../share/readings
import ./access
import ./calendar
import ./entries { NewReading }
import ./gauge_use
import ./paperwork
import ./records { Check, Day, Note, Test }
import ./roles { Role }
import ./standing
import ./state { State }
import ./verdicts

part reports  // Its queries are also called by `Server.valve_tests`.

pub data NewTest { gauge_id: Text, day: Day, note: Note = "" }

// A technician mostly carries one gauge, so the form starts with the one that they used last.
export query my_last_gauge(user: User, db: State) -> Text? {
  access.own_last_test(db, user)?.gauge_id
}

export mutation record(
  user: User,
  edit db: State,
  now: Now,
  zone: ServerZone,
  valve_id: Text,
  entry: NewTest,
  typed: List<NewReading>,
) -> Int {
  spec is_valid = (old db).valves.row(valve_id) is some(stored)
    and not access.open_valve(user, stored).is_retired
    and (old db).gauges.row(entry.gauge_id)?.is_retired == false
    and entry.day <= calendar.today(now, zone)
    and entries.fit(typed, access.open_valve(user, stored).details.parts)
    and (entries.has_a_failure(typed, access.open_valve(user, stored).details.parts)
      or (entries.has_every_part(typed, access.open_valve(user, stored).details.parts)
        and not refuses_a_pass(
          valve_id,
          entry,
          access.tests_of_valve(old db, user, valve_id),
          access.checks(old db, user),
        )))

  claim if user.role == Role.technician.rank() or user.role == Role.admin.rank() {
    succeeds == is_valid
  }

  claim if succeeds {
    db.tests.row(result) is some(test)
      and (test.valve_id, test.gauge_id, test.day) == (valve_id, entry.gauge_id, entry.day)
      and entries.are_saved_as(typed, test.readings)
      and test.note == entry.note
      and test.corrections.is_empty()
      and test.withdrawal is none
      and db.tests.differs_only_at((old db).tests, result)
  }

  access.permit(user, :record_tests)
  valve = access.valve(db, user, valve_id)
  if valve.is_retired { fail calls.invalid("The office has retired this valve.") }
  calendar.check_has_come(entry.day, calendar.today(now, zone))
  if not entries.fit(typed, valve.details.parts) {
    fail calls.invalid(
      "The office has changed this valve's parts. Check each reading, and try again."
    )
  }

  taken = entries.whole_test(entries.place(typed, valve.details.parts))
  number = db.take_number()
  test = Test {
    number,
    day: entry.day,
    valve_id,
    gauge_id: entry.gauge_id,
    technician_id: user.id,
    readings: taken,
    note: entry.note,
    recorded_at: now,
  }

  check_gauge_was_fit(db, user, test)
  check_need_not_wait(db, user, test)
  db.tests.insert(number, test)
  number
}

spec fn refuses_a_pass(valve_id: Str, entry: NewTest, tests: [Test], all_checks: [Check]) -> Bool {
  would_clear_valve = standing.latest_tests(tests).get(valve_id) is some(latest)
    and latest.day <= entry.day
    and verdicts.verdict(latest, all_checks) is :recalled | :failed
  is_reexamined_later = any failure in all_checks {
    failure.is_failure_of(entry.gauge_id)
      and entry.day < failure.day
      and not any good in all_checks {
        good.is_good_for(entry.gauge_id) and entry.day < good.day < failure.day
      }
  }

  was_out_of_use = gauge_use.had_failed(entry.gauge_id, all_checks, entry.day)
  was_out_of_use or (would_clear_valve and is_reexamined_later)
}

fn check_gauge_was_fit(db: State, user: User, test: Test) {
  if access.gauge(db, user, test.gauge_id).is_retired {
    fail calls.invalid("The office has retired that gauge.", field: "gauge_id")
  }

  // Refusing a failing reading would leave its valve in date.
  is_pass = readings.pass(test.readings)
  if is_pass and gauge_use.had_failed(test.gauge_id, access.checks(db, user), test.day) {
    fail calls.invalid(
      "That gauge had failed its check by then. Test the valve again with another.",
      field: "gauge_id",
    )
  }
}

fn check_need_not_wait(db: State, user: User, test: Test) {
  saved = access.tests_of_valve(db, user, test.valve_id)
  if paperwork.must_wait(test, saved, access.checks(db, user)) {
    fail calls.invalid(
      "This valve needs a retest with a sound gauge. This paperwork can be entered afterwards."
    )
  }
}
