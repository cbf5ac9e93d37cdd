// A failure's review, which says what it means for the tests that its gauge made.
import time { Date }
import server/backend { User }
import ../share/pressure { Pressure }
import ./access
import ./findings { Findings }
import ./records { Check, Test }
import ./state { State }
import ./valve_tests { ListedTest }
import ./verdicts

part previews  // Its queries are also called by `Server.reviews`.

// Each reexamined test is in one of the three lists, oldest first.
pub data Review {
  since: Date?,  // the last good check on a day before the failure's
  until: Date?,  // the first good check after the failure
  to_retest: List<ListedTest> = [],
  standing: List<ListedTest> = [],  // passes that survive, and failures
  closed: List<ListedTest> = [],    // recalled, but the valve has a later test or is retired
  larger_error: Pressure? = none,   // that another failure found, if it reaches any of these tests
}

spec fn shows(rows: [ListedTest], tests: [Test], checks: [Check]) -> Bool {
  rows.size == tests.size and every i, test in tests {
    rows[i].number == test.number and rows[i].verdict == verdicts.verdict(test, checks)
  }
}

// This is none unless the check is a failure that counts.
export query of_check(user: User, db: State, number: Int) -> Review? {
  claim if succeeds and db.checks.row(number) is some(failure) {
    (result is none) == (failure.result is :good or failure.withdrawal is not none)
  }

  claim if succeeds and result is some(shown) and db.checks.row(number) is some(failure) {
    spec checks = access.checks(db, user)
    spec found =
      findings.of(failure, access.tests(db, user), checks, access.retired_valves(db, user))
    shown.since == verdicts.reaches_back_to(failure, checks)
      and shown.until == verdicts.reaches_on_to(failure, checks)
      and shown.larger_error == found.larger_error
      and shows(shown.to_retest, found.to_retest, checks)
      and shows(shown.standing, found.standing, checks)
      and shows(shown.closed, found.closed, checks)
  }

  check = access.check(db, user, number)
  if not check.is_failure_of(check.gauge_id) { return none }
  review(db, user, check, access.checks(db, user))
}

fn findings_of(db: State, user: User, failure: Check, checks: [Check]) -> Findings {
  proved require checks.has(failure)

  findings.of(failure, access.tests(db, user), checks, access.retired_valves(db, user))
}

fn review(db: State, user: User, failure: Check, checks: [Check]) -> Review {
  proved require checks.has(failure)

  found = findings_of(db, user, failure, checks)
  Review {
    since: verdicts.reaches_back_to(failure, checks),
    until: verdicts.reaches_on_to(failure, checks),
    to_retest: listed(db, user, found.to_retest, checks),
    standing: listed(db, user, found.standing, checks),
    closed: listed(db, user, found.closed, checks),
    larger_error: found.larger_error,
  }
}

fn listed(db: State, user: User, tests: [Test], checks: [Check]) -> List<ListedTest> {
  claim if succeeds { shows(result, tests, checks) }

  tests.map(test => valve_tests.listed(db, user, test, checks))
}
