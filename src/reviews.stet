// What a failed check means for the tests that its gauge made.
import calls
import time { Date }
import server/backend { Now, User }
import ../share/pressure { Pressure }
import ./access
import ./findings { Findings }
import ./records { Check, Day }
import ./state { State }
import ./valve_tests { ListedTest }
import ./verdicts

// Each reexamined test is in one of the three lists, oldest first.
pub data Review {
  since: Date?,  // the last good check on a day before the failure's
  until: Date?,  // the first good check after the failure
  to_retest: List<ListedTest> = [],
  standing: List<ListedTest> = [],  // passes that survive, and failures
  closed: List<ListedTest> = [],    // recalled, but the valve has a later test or is retired
  larger_error: Pressure? = none,   // that another failure found, if it reaches any of these tests
}

pub data Impact { tests: Int, valves_to_retest: Int }

// This is none unless the check is a failure that counts.
export query of_check(user: User, db: State, number: Int) -> Review? {
  check = access.check(db, user, number)
  if not check.is_failure_of(check.gauge_id) { return none }
  review(db, user, check, access.checks(db, user))
}

// What would happen if this failure were recorded now.
export query preview(
  user: User,
  db: State,
  now: Now,
  gauge_id: Text,
  day: Day,
  error: Pressure,
) -> Impact {
  access.permit(user, :record_checks)
  if error == 0 { fail calls.invalid("Enter how far off the gauge was.") }
  failure = Check {
    number: db.last_number + 1,
    day,
    gauge_id,
    result: :failed,
    error,
    recorder_id: user.id,
    recorded_at: now,
  }

  found = findings_of(db, user, failure, access.checks(db, user) + [failure])
  Impact { tests: found.size(), valves_to_retest: found.to_retest.size }
}

fn findings_of(db: State, user: User, failure: Check, checks: [Check]) -> Findings {
  proved require checks.has(failure)

  findings.of(failure, access.tests(db, user), checks, access.retired_valves(db, user))
}

fn review(db: State, user: User, failure: Check, checks: [Check]) -> Review {
  proved require checks.has(failure)

  found = findings_of(db, user, failure, checks)
  Review {
    since: verdicts.reaches_back_to(failure, checks),
    until: verdicts.reaches_on_to(failure, checks),
    to_retest: found.to_retest.map(test => valve_tests.listed(db, user, test, checks)),
    standing: found.standing.map(test => valve_tests.listed(db, user, test, checks)),
    closed: found.closed.map(test => valve_tests.listed(db, user, test, checks)),
    larger_error: found.larger_error,
  }
}
