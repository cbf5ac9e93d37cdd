// How a failure's review sorts the tests that it reexamines.
import ../share/pressure { Pressure }
import ./records { Check, Test }
import ./standing
import ./verdicts

// Each reexamined test is in one of the three lists, oldest first.
pub data Findings {
  to_retest: List<Test>,
  standing: List<Test>,     // passes that survive, and failures
  closed: List<Test>,       // recalled, but the valve has a later test or is retired
  larger_error: Pressure?,  // that another failure found, if it reaches any of these tests
}

pub spec fn is_reexamined(test: Test, failure: Check, checks: [Check]) -> Bool {
  test.withdrawal is none and verdicts.reaches(failure, test, checks)
}

spec fn is_oldest_first(tests: [Test]) -> Bool {
  every i in 1..tests.size {
    (tests[i - 1].day, tests[i - 1].number) <= (tests[i].day, tests[i].number)
  }
}

pub fn of(failure: Check, tests: [Test], checks: [Check], retired: Set<Text>) -> Findings {
  proved require checks.has(failure)

  spec retests = standing.retest_list(tests, checks, retired)
  spec reached = tests.filter(test => is_reexamined(test, failure, checks))

  claim is_permutation(result.to_retest, reached.filter(test => retests.has(test)))
  claim is_permutation(
    result.standing,
    reached.filter(test => verdicts.verdict(test, checks) is :stands | :failed),
  )
  claim is_permutation(
    result.closed,
    reached.filter(test => verdicts.verdict(test, checks) is :recalled and not retests.has(test)),
  )
  claim is_oldest_first(result.to_retest)
    and is_oldest_first(result.standing)
    and is_oldest_first(result.closed)
  claim result.larger_error == larger_error(failure, reached, checks)

  on_retest_list = Set.of(standing.retest_list(tests, checks, retired))
  reexamined =
    tests.filter(test => test.withdrawal is none and verdicts.reaches(failure, test, checks))
  recalled = reexamined.filter(test => verdicts.verdict(test, checks) is :recalled)
  others = reexamined.filter(test => verdicts.verdict(test, checks) is not :recalled)
  Findings {
    to_retest: oldest_first(recalled.filter(test => on_retest_list.has(test))),
    standing: oldest_first(others),
    closed: oldest_first(recalled.filter(test => not on_retest_list.has(test))),
    larger_error: larger_error(failure, reexamined, checks),
  }
}

pub fn Findings.size(self) -> Int { @to_retest.size + @standing.size + @closed.size }

fn oldest_first(tests: [Test]) -> List<Test> { tests.sorted_by(test => test.place()) }

// The largest error that reaches any of these tests, if it's more than `failure`'s.
fn larger_error(failure: Check, reexamined: [Test], checks: [Check]) -> Pressure? {
  claim if result is some(error) {
    error > failure.error and any test in reexamined {
      any other in checks {
        verdicts.reaches(other, test, checks) and other.error == error
      }
    }
  }

  claim every test in reexamined {
    every other in checks {
      if verdicts.reaches(other, test, checks) { other.error <= (result else failure.error) }
    }
  }

  reexamined
    .filter_map(test => verdicts.worst_failure(test, checks)?.error)
    .filter(error => error > failure.error)
    .max()
}

// ## The harm that must never happen

// No review says that a pass stands when the valve may have been leaking.
pub proof fn no_doubtful_pass_stands(
  failure: Check,
  tests: [Test],
  checks: [Check],
  retired: Set<Text>,
) {
  require checks.has(failure)

  claim every test in of(failure, tests, checks, retired).standing {
    spec has_failed = any it in test.readings { it.psi is some(psi) and psi < it.part.minimum }
    has_failed or every it in test.readings {
      it.psi is some(psi) and psi - failure.error > it.part.minimum
    }
  }
}

// No reexamined test is left out of a review, or counted twice.
pub proof fn each_test_is_counted_once(
  failure: Check,
  tests: [Test],
  checks: [Check],
  retired: Set<Text>,
) {
  require checks.has(failure)

  claim of(failure, tests, checks, retired).size()
    == tests.count(test => is_reexamined(test, failure, checks))

  spec retests = standing.retest_list(tests, checks, retired)
  shares_add_up(
    tests.filter(test => is_reexamined(test, failure, checks)),
    test => retests.has(test),
    test => verdicts.verdict(test, checks) is :stands | :failed,
    test => verdicts.verdict(test, checks) is :recalled and not retests.has(test),
  )
}

proof fn shares_add_up(
  tests: [Test],
  f: fn(Test) -> Bool,
  g: fn(Test) -> Bool,
  h: fn(Test) -> Bool,
) {
  require every test in tests { Int(f(test)) + Int(g(test)) + Int(h(test)) == 1 }

  claim tests.filter(f).size + tests.filter(g).size + tests.filter(h).size == tests.size

  if tests.size > 0 { shares_add_up(tests[1..], f, g, h) }
}

// No review sends anyone to a valve twice, so its count of valves is true.
pub proof fn no_valve_is_listed_twice(
  failure: Check,
  tests: [Test],
  checks: [Check],
  retired: Set<Text>,
) {
  require checks.has(failure) and tests.all_distinct(test => test.number)

  claim of(failure, tests, checks, retired).to_retest.all_distinct(test => test.valve_id)

  spec retests = standing.retest_list(tests, checks, retired)
  spec reached = tests.filter(test => is_reexamined(test, failure, checks))
  spec unsorted = reached.filter(test => retests.has(test))

  stay_distinct(tests, test => is_reexamined(test, failure, checks))
  stay_distinct(reached, test => retests.has(test))
  prove unsorted.all_distinct(test => test.valve_id)
  permutation_distinct(
    of(failure, tests, checks, retired).to_retest,
    unsorted,
    test => test.valve_id,
  )
}

proof fn stay_distinct(tests: [Test], f: fn(Test) -> Bool) {
  require tests.all_distinct(test => test.number)

  claim tests.filter(f).all_distinct(test => test.number)
}
