// Which tests a gauge's failure puts in doubt, and which of them stand. A verdict is never saved.
// It's worked out from the tests and checks as they are now, so one that's entered late, corrected
// or withdrawn can't leave another out of date.
import time { Date }
import ../share/pressure
import ../share/readings
import ../share/results { Verdict }
import ./records { Check, Test, Withdrawal }

// Whether `failure` has `test` reexamined. It reaches its gauge's tests in both directions, as far
// as a good check, since a failed gauge may stay in use until its certificate arrives. `checks` may
// be of any gauges, in any order.
pub fn reaches(failure: Check, test: Test, checks: [Check]) -> Bool {
  spec is_its_failure =
    failure.gauge_id == test.gauge_id and failure.result is :failed and failure.withdrawal is none
  spec has_good_check_since = any good in checks {
    good.gauge_id == test.gauge_id
      and good.result is :good
      and good.withdrawal is none
      and test.day < good.day < failure.day
  }

  spec was_repaired_first = any good in checks {
    good.gauge_id == test.gauge_id
      and good.result is :good
      and good.withdrawal is none
      and (failure.day, failure.number) < (good.day, good.number)
      and (good.day, good.number) < (test.day, test.number)
  }

  claim if test.day <= failure.day { result == (is_its_failure and not has_good_check_since) }
  claim if test.day > failure.day { result == (is_its_failure and not was_repaired_first) }

  failure.is_failure_of(test.gauge_id)
    and not checks.any(good => good.is_good_for(test.gauge_id) and separates(good, test, failure))
}

// Whether a good check surely came between the two. There are no times of day, and tests are often
// entered late, so a test on the day of the last good check or of the failure is in doubt. A good
// check on the failure's own day may have followed a repair, so it vouches for no earlier test.
fn separates(good: Check, test: Test, failure: Check) -> Bool {
  if test.day <= failure.day {
    test.day < good.day < failure.day
  } else {
    failure.place() < good.place() < test.place()
  }
}

// Whether `failure` would reach `test` if it counted, as it does unless it's withdrawn.
pub fn would_reach(failure: Check, test: Test, checks: [Check]) -> Bool {
  reaches(Check { ..failure, withdrawal: none }, test, checks)
}

// The day that `failure` reaches back to, or none if it reaches its gauge's first test.
pub fn reaches_back_to(failure: Check, checks: [Check]) -> Date? {
  claim if result is some(since) {
    since < failure.day
      and any good in checks { good.is_good_for(failure.gauge_id) and good.day == since }
  }

  // The date that a review gives is true of the tests that it lists.
  claim every test: Test {
    if failure.is_failure_of(test.gauge_id) and test.day <= failure.day {
      reaches(failure, test, checks)
        == (result is none or (result is some(since) and since <= test.day))
    }
  }

  checks
    .filter(good => good.is_good_for(failure.gauge_id) and good.day < failure.day)
    .map(good => good.day)
    .max()
}

// The day that `failure` reaches on to, or none if its gauge has had no good check since.
pub fn reaches_on_to(failure: Check, checks: [Check]) -> Date? {
  spec repairs = checks.filter(good => {
    good.is_good_for(failure.gauge_id) and (failure.day, failure.number) < (good.day, good.number)
  })

  claim if result is some(until) {
    any good in repairs { good.day == until }
  }

  claim every good in repairs { result is some(until) and until <= good.day }

  // The date that a review gives is true of the tests that it lists. On that day itself, it depends
  // on whether the test was recorded before the good check.
  claim every test: Test {
    if failure.is_failure_of(test.gauge_id) and test.day > failure.day and result != test.day {
      reaches(failure, test, checks)
        == (result is none or (result is some(until) and test.day < until))
    }
  }

  checks
    .filter(good => good.is_good_for(failure.gauge_id) and good.place() > failure.place())
    .map(good => good.day)
    .min()
}

// Of the failures that reach `test`, returns the one with the largest error.
pub fn worst_failure(test: Test, checks: [Check]) -> Check? {
  claim if result is some(worst) { checks.has(worst) and reaches(worst, test, checks) }
  claim every failure in checks {
    if reaches(failure, test, checks) { result is some(worst) and worst.error >= failure.error }
  }

  checks.filter(failure => reaches(failure, test, checks)).max_by(failure => failure.error)
}

pub fn verdict(test: Test, checks: [Check]) -> Verdict {
  spec meets_each_minimum = every it in test.readings {
    it.psi is some(psi) and psi >= it.part.minimum
  }

  spec misses_a_minimum = any it in test.readings { it.psi is some(psi) and psi < it.part.minimum }
  spec is_pass = test.withdrawal is none and meets_each_minimum
  spec is_reexamined = any failure in checks { reaches(failure, test, checks) }
  spec is_too_close = any failure in checks {
    reaches(failure, test, checks) and any it in test.readings {
      it.psi is some(psi) and psi - it.part.minimum <= failure.error
    }
  }

  claim (result is :withdrawn) == (test.withdrawal is not none)
  claim (result is :failed) == (test.withdrawal is none and misses_a_minimum)
  claim (result is :recalled) == (is_pass and is_too_close)
  claim (result is :stands) == (is_pass and is_reexamined and not is_too_close)
  claim (result is :passed) == (is_pass and not is_reexamined)

  if test.withdrawal is not none { return :withdrawn }
  if not readings.pass(test.readings) { return :failed }
  failure = worst_failure(test, checks) else return :passed
  (part, psi) = readings.closest(test.readings)
  if pressure.survives(psi, part.minimum, failure.error) { :stands } else { :recalled }
}

// The day of the gauge's last good check before `test`, which its report gives.
pub fn checked_on(test: Test, checks: [Check]) -> Date? {
  // A check that's no earlier than a failure vouches for none of the tests that it reexamines.
  spec vouching = checks.filter(good => {
    good.is_good_for(test.gauge_id) and good.day <= test.day and every failure in checks {
      if reaches(failure, test, checks) { good.day < failure.day }
    }
  })

  claim if result is some(day) {
    any good in vouching { good.day == day }
  }

  claim every good in vouching { result is some(day) and good.day <= day }

  checks
    .filter(good => good.is_good_for(test.gauge_id) and good.day <= test.day)
    .filter(good => not checks.any(it => it.day <= good.day and reaches(it, test, checks)))
    .map(good => good.day)
    .max()
}

// ## The harm that must never happen

// If a gauge is found to be off, and no good check is known to have come between a test and that,
// the test only counts if each part was read, and was above its minimum whatever the true pressure
// was.
pub proof fn no_leaking_valve_keeps_its_pass(test: Test, checks: [Check], failure: Check) {
  require checks.has(failure) and failure.is_failure_of(test.gauge_id)
  require every good in checks {
    not good.is_good_for(test.gauge_id) or good.day <= test.day or good.day >= failure.day
  }

  require test.day <= failure.day

  claim if verdict(test, checks) is :passed | :stands {
    every it in test.readings {
      it.psi is some(psi) and psi - failure.error > it.part.minimum
    }
  }
}

// Whether each of `checks` is among `others`, though one that's dated after `day` may have been
// entered at another time.
spec fn are_among(checks: [Check], others: [Check], day: Date) -> Bool {
  every check in checks {
    any other in others {
      other == Check { ..check, number: other.number, recorded_at: other.recorded_at }
        and (check.day > day or other.number == check.number)
    }
  }
}

// No valve's retest depends on the order in which the office typed in the checks of later days.
pub proof fn order_of_entry_changes_no_earlier_test(test: Test, checks: [Check], others: [Check]) {
  require are_among(checks, others, test.day) and are_among(others, checks, test.day)

  claim verdict(test, checks) == verdict(test, others)
}

// Whether each of `checks` is among `others`, though a good one may have another error or note.
spec fn are_alike(checks: [Check], others: [Check]) -> Bool {
  every check in checks {
    others.has(check) or any other in others {
      check.is_good_for(other.gauge_id)
        and other.is_good_for(check.gauge_id)
        and other.place() == check.place()
    }
  }
}

// The error or the note on a good check changes no result.
pub proof fn only_a_good_checks_place_counts(test: Test, checks: [Check], others: [Check]) {
  require are_alike(checks, others) and are_alike(others, checks)

  claim verdict(test, checks) == verdict(test, others)
}

// Withdrawing a failure, and entering it again with as large an error, restores no pass.
pub proof fn a_larger_error_clears_no_valve(
  test: Test,
  before: [Check],
  after: [Check],
  first: Check,
  again: Check,
) {
  require again.is_failure_of(first.gauge_id) and again.day == first.day
  require again.number > first.number and again.error >= first.error
  require after.has(again) and every check in before { check == first or after.has(check) }
  require every check in after {
    check == again or check.withdrawal is not none or before.has(check)
  }

  claim if verdict(test, before) is :recalled { verdict(test, after) is :recalled }
}

// Nobody is sent back to a customer over some other gauge's failure.
pub proof fn a_sound_gauge_recalls_nothing(test: Test, checks: [Check]) {
  require every check in checks { check.gauge_id != test.gauge_id or check.result is :good }

  claim verdict(test, checks) is not :recalled
}
