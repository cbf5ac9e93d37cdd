// The rule on correcting a gauge: no correction brings a valve to rest on *late passes*. Recording
// a test has a rule of its own, in paperwork.stet.
import ./records { Check, Test }
import ./standing
import ./verdicts

// Whether `test` stands, though a later day's failure that reaches it had been entered before it.
// That failure counts whenever it was withdrawn, since that's how one is put right.
pub fn is_late_pass(test: Test, checks: [Check]) -> Bool {
  claim result
    == (verdicts.verdict(test, checks) is :stands and any failure in checks {
      failure.gauge_id == test.gauge_id
        and failure.result is :failed
        and failure.day > test.day
        and failure.number < test.number
        and not any good in checks {
          good.is_good_for(test.gauge_id) and test.day < good.day < failure.day
        }
    })

  verdicts.verdict(test, checks) is :stands and checks.any(failure => {
    failure.day > test.day
      and failure.number < test.number
      and verdicts.would_reach(failure, test, checks)
  })
}

// Whether nothing but late passes keeps the valve from being recalled or failed.
pub fn rests_on_late_passes(valve_id: Str, tests: [Test], checks: [Check]) -> Bool {
  standing.latest_tests(tests).get(valve_id) is some(latest)
    and is_late_pass(latest, checks)
    and standing.is_recalled_or_failed(
      valve_id,
      tests.filter(it => not is_late_pass(it, checks)),
      checks,
    )
}

// ## The harm that must never happen

// However many late passes follow a recalled or failed test, none counts as its retest.
pub proof fn late_passes_are_no_retest(doubtful: Test, tests: [Test], checks: [Check]) {
  spec since = tests_since(doubtful, tests)

  require tests.has(doubtful) and tests.all_distinct(test => test.number)
  require verdicts.verdict(doubtful, checks) is :recalled | :failed

  claim rests_on_late_passes(doubtful.valve_id, tests, checks)
    or since.is_empty()
    or any test in since { not is_late_pass(test, checks) }

  spec others = tests.filter(it => not is_late_pass(it, checks))
  prove others.has(doubtful)
  if since.all(test => is_late_pass(test, checks)) {
    prove standing.latest_tests(others).get(doubtful.valve_id) is some(other)
      and other.number == doubtful.number
    prove standing.is_recalled_or_failed(doubtful.valve_id, others, checks)
    prove since.is_empty()
      or (standing.latest_tests(tests).get(doubtful.valve_id) is some(latest) and since.has(latest))
  }
}

// No valve's corrections are held up unless a recalled or failed test has only late passes after
// it.
pub proof fn only_late_passes_are_rested_on(valve_id: Str, tests: [Test], checks: [Check]) {
  require tests.all_distinct(test => test.number) and rests_on_late_passes(valve_id, tests, checks)

  claim any doubtful in tests {
    doubtful.valve_id == valve_id
      and verdicts.verdict(doubtful, checks) is :recalled | :failed
      and not standing.is_latest(doubtful, tests)
      and every test in tests_since(doubtful, tests) { is_late_pass(test, checks) }
  }

  spec others = standing.latest_tests(tests.filter(it => not is_late_pass(it, checks)))
  spec doubtful = others.get(valve_id) else never
  prove tests.has(doubtful) and not standing.is_latest(doubtful, tests)
  prove every test in tests_since(doubtful, tests) { is_late_pass(test, checks) }
}

spec fn tests_since(test: Test, tests: [Test]) -> [Test] {
  tests.filter(
    it => it.valve_id == test.valve_id and it.withdrawal is none and it.place() > test.place()
  )
}
