// The rule on recording *paperwork*, which is a test that's dated before a failure that already
// reexamines it: such a pass waits until a recalled or failed valve has been retested. Correcting a
// gauge has a rule of its own, in late_passes.stet.
import ../share/readings
import ./records { Check, Test }
import ./standing
import ./verdicts

// Whether a new test has to wait for its valve's retest. `tests` are those that are saved already.
// A failure on the test's own day doesn't hold it up, since the gauge may have been repaired first.
pub fn must_wait(test: Test, tests: [Test], checks: [Check]) -> Bool {
  // No other paperwork is held up.
  claim if result {
    readings.pass(test.readings)
      and standing.is_recalled_or_failed(test.valve_id, tests, checks)
      and is_reexamined_by_a_later_day(test, checks)
      and every saved in tests {
        saved.valve_id != test.valve_id or saved.withdrawal is not none or saved.day <= test.day
      }
  }

  latest_by_valve = standing.latest_tests(tests)
  latest = latest_by_valve.get(test.valve_id) else return false
  readings.pass(test.readings)
    and latest.day <= test.day
    and verdicts.verdict(latest, checks) is :recalled | :failed
    and checks.any(failure => failure.day > test.day and verdicts.reaches(failure, test, checks))
}

spec fn is_reexamined_by_a_later_day(test: Test, checks: [Check]) -> Bool {
  any failure in checks {
    test.day < failure.day and verdicts.reaches(failure, test, checks)
  }
}

// ## The harm that must never happen

// No test that a later day's failure already reexamines is let in to clear a recalled or failed
// valve, whatever its day and its readings.
pub proof fn paperwork_clears_no_valve(test: Test, before: [Test], after: [Test], checks: [Check]) {
  require after == before + [test] and before.all_distinct(saved => saved.number)
  require test.withdrawal is none and is_reexamined_by_a_later_day(test, checks)
  require not must_wait(test, before, checks)

  claim if standing.is_recalled_or_failed(test.valve_id, before, checks) {
    standing.is_recalled_or_failed(test.valve_id, after, checks)
  }
}
