// What a check means for the tests that its gauge made.
import calls
import time { Date }
import server/backend { Now, ServerZone, User }
import ../share/pressure { Pressure }
import ../share/results { CheckResult }
import ./access
import ./checks { NewCheck }
import ./findings { Findings }
import ./records { Check, Day, Test }
import ./standing
import ./state { State }
import ./valve_tests { ListedTest }
import ./verdicts

// Each reexamined test is in one of the three lists, oldest first.
pub data Review {
  since: Date?,  // the last good check on a day before the failure's
  until: Date?,  // the first good check after the failure
  to_retest: List<ListedTest> = [],
  standing: List<ListedTest> = [],  // passes that survive, and failures
  closed: List<ListedTest> = [],    // recalled, but the valve has a later test or is retired
  larger_error: Pressure? = none,   // that another failure found, if it reaches any of these tests
}

pub data Impact { tests: Int, valves_to_retest: Int }

spec fn shows(rows: [ListedTest], tests: [Test], checks: [Check]) -> Bool {
  rows.size == tests.size and every i, test in tests {
    rows[i].number == test.number and rows[i].verdict == verdicts.verdict(test, checks)
  }
}

// This is none unless the check is a failure that counts.
export query of_check(user: User, db: State, number: Int) -> Review? {
  claim if succeeds and db.checks.row(number) is some(failure) {
    (result is none) == (failure.result is :good or failure.withdrawal is not none)
  }

  claim if succeeds and result is some(shown) and db.checks.row(number) is some(failure) {
    spec checks = access.checks(db, user)
    spec found =
      findings.of(failure, access.tests(db, user), checks, access.retired_valves(db, user))
    shown.since == verdicts.reaches_back_to(failure, checks)
      and shown.until == verdicts.reaches_on_to(failure, checks)
      and shown.larger_error == found.larger_error
      and shows(shown.to_retest, found.to_retest, checks)
      and shows(shown.standing, found.standing, checks)
      and shows(shown.closed, found.closed, checks)
  }

  check = access.check(db, user, number)
  if not check.is_failure_of(check.gauge_id) { return none }
  review(db, user, check, access.checks(db, user))
}

// What would happen if this failure were recorded now.
export query preview(
  user: User,
  db: State,
  now: Now,
  gauge_id: Text,
  day: Day,
  error: Pressure,
) -> Impact {
  // `preview_comes_true`, below, rests on this.
  claim if succeeds {
    spec failure = next_check(db, user, now, gauge_id, day, :failed, error)
    spec found = findings.of(
      failure,
      access.tests(db, user),
      access.checks(db, user) + [failure],
      access.retired_valves(db, user),
    )
    result.tests == found.size() and result.valves_to_retest == found.to_retest.size
  }

  access.permit(user, :record_checks)
  if error == 0 { fail calls.invalid("Enter how far off the gauge was.") }
  failure = next_check(db, user, now, gauge_id, day, :failed, error)
  found = findings_of(db, user, failure, access.checks(db, user) + [failure])
  Impact { tests: found.size(), valves_to_retest: found.to_retest.size }
}

// How many valves would leave the retest list if this good check were recorded now.
export query preview_good(user: User, db: State, now: Now, gauge_id: Text, day: Day) -> Int {
  access.permit(user, :record_checks)
  before = access.checks(db, user)
  after = before + [next_check(db, user, now, gauge_id, day, :good, 0)]
  standing.count_leaving(access.tests(db, user), before, after, access.retired_valves(db, user))
}

fn next_check(
  db: State,
  user: User,
  now: Now,
  gauge_id: Str,
  day: Day,
  result: CheckResult,
  error: Pressure,
) -> Check {
  Check {
    number: db.last_number + 1,
    day,
    gauge_id,
    result,
    error,
    recorder_id: user.id,
    recorded_at: now,
  }
}

fn findings_of(db: State, user: User, failure: Check, checks: [Check]) -> Findings {
  proved require checks.has(failure)

  findings.of(failure, access.tests(db, user), checks, access.retired_valves(db, user))
}

fn review(db: State, user: User, failure: Check, checks: [Check]) -> Review {
  proved require checks.has(failure)

  found = findings_of(db, user, failure, checks)
  Review {
    since: verdicts.reaches_back_to(failure, checks),
    until: verdicts.reaches_on_to(failure, checks),
    to_retest: listed(db, user, found.to_retest, checks),
    standing: listed(db, user, found.standing, checks),
    closed: listed(db, user, found.closed, checks),
    larger_error: found.larger_error,
  }
}

fn listed(db: State, user: User, tests: [Test], checks: [Check]) -> List<ListedTest> {
  claim if succeeds { shows(result, tests, checks) }

  tests.map(test => valve_tests.listed(db, user, test, checks))
}

// Nothing calls this. It proves that the counts before saving are those of the review that follows.
pub fn preview_comes_true(
  user: User,
  edit db: State,
  now: Now,
  zone: ServerZone,
  gauge_id: Text,
  day: Day,
  error: Pressure,
) -> Bool {
  proved require every number: Int { db.checks.row(number) is none or number <= db.last_number }

  claim if succeeds { result }

  impact = preview(user, db, now, gauge_id, day, error)
  before = access.checks(db, user)
  spec entries = db.checks.entries()
  number =
    checks.record(user, edit db, now, zone, gauge_id, NewCheck { day, result: :failed, error })

  // The new check has the highest number, so it comes last, which is where the preview put it.
  failure = access.check(db, user, number)
  proof same_members_sorted(db.checks.entries(), entries + [(number, failure)], (a, b) => a.0 < b.0)
  after = access.checks(db, user)
  prove identical(after, before + [failure])

  shown = of_check(user, db, number) else return false
  impact.valves_to_retest == shown.to_retest.size
    and impact.tests == shown.to_retest.size + shown.standing.size + shown.closed.size
}

// Nothing calls this either. It proves that a good check's count is how many valves then leave the
// retest list. `verdicts.only_a_good_checks_place_counts` covers one with an error or a note.
pub fn good_preview_comes_true(
  user: User,
  edit db: State,
  now: Now,
  zone: ServerZone,
  gauge_id: Text,
  day: Day,
) -> Bool {
  proved require every number: Int { db.checks.row(number) is none or number <= db.last_number }

  claim if succeeds { result }

  count = preview_good(user, db, now, gauge_id, day)
  before = access.checks(db, user)
  listed_before =
    standing.retest_list(access.tests(db, user), before, access.retired_valves(db, user))
  spec entries = db.checks.entries()
  number =
    checks.record(user, edit db, now, zone, gauge_id, NewCheck { day, result: :good, error: none })

  good = access.check(db, user, number)
  proof same_members_sorted(db.checks.entries(), entries + [(number, good)], (a, b) => a.0 < b.0)
  after = access.checks(db, user)
  prove identical(after, before + [good])

  listed_after =
    standing.retest_list(access.tests(db, user), after, access.retired_valves(db, user))
  count == listed_before.count(test => not listed_after.any(it => it.valve_id == test.valve_id))
}
