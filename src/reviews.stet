// What a failed check means for the tests that its gauge made.
import calls
import time { Date }
import server/backend { Now, User }
import ../share/pressure { Pressure }
import ./access
import ./records { Check, Day, Test }
import ./standing
import ./state { State }
import ./valve_tests { ListedTest }
import ./verdicts

// Each reexamined test is in one of the three lists, oldest first.
pub data Review {
  since: Date?,  // the last good check on a day before the failure's
  until: Date?,  // the first good check after the failure
  to_retest: List<ListedTest> = [],
  standing: List<ListedTest> = [],  // passes that survive, and failures
  closed: List<ListedTest> = [],    // recalled, but the valve has a later test or is retired
  larger_error: Pressure? = none,   // that another failure found, if it reaches any of these tests
}

pub data Impact { tests: Int, valves_to_retest: Int }

// This is none unless the check is a failure that counts.
export query of_check(user: User, db: State, number: Int) -> Review? {
  check = access.check(db, user, number)
  if not check.is_failure_of(check.gauge_id) { return none }
  review(db, user, check, access.checks(db, user))
}

// What would happen if this failure were recorded now.
export query preview(
  user: User,
  db: State,
  now: Now,
  gauge_id: Text,
  day: Day,
  error: Pressure,
) -> Impact {
  access.permit(user, :record_checks)
  if error == 0 { fail calls.invalid("Enter how far off the gauge was.") }
  failure = Check {
    number: db.last_number + 1,
    day,
    gauge_id,
    result: :failed,
    error,
    recorder_id: user.id,
    recorded_at: now,
  }

  found = review(db, user, failure, access.checks(db, user) + [failure])
  Impact {
    tests: found.to_retest.size + found.standing.size + found.closed.size,
    valves_to_retest: found.to_retest.size,
  }
}

fn review(db: State, user: User, failure: Check, checks: [Check]) -> Review {
  tests = access.tests(db, user)
  retests = standing.retest_list(tests, checks, access.retired_valves(db, user))
  on_retest_list = Set.of(retests.map(test => test.number))
  reexamined = reexamined_by(failure, tests, checks)

  var found = Review {
    since: verdicts.reaches_back_to(failure, checks),
    until: verdicts.reaches_on_to(failure, checks),
    larger_error: reexamined
      .filter_map(test => verdicts.worst_failure(test, checks)?.error)
      .filter(error => error > failure.error)
      .max(),
  }

  for test in reexamined {
    listed = valve_tests.listed(db, user, test, checks)
    if on_retest_list.has(test.number) {
      found.to_retest.push(listed)
    } else if listed.verdict is :recalled {
      found.closed.push(listed)
    } else {
      found.standing.push(listed)
    }
  }

  found
}

fn reexamined_by(failure: Check, tests: [Test], checks: [Check]) -> List<Test> {
  tests
    .filter(test => test.withdrawal is none and verdicts.reaches(failure, test, checks))
    .sorted_by(test => test.place())
}
