// Whether a gauge may be used on a day, which its last check by then decides.
import time { Date }
import ./records { Check, Test }
import ./verdicts

spec fn counts_by(check: Check, gauge_id: Str, day: Date) -> Bool {
  check.gauge_id == gauge_id and check.withdrawal is none and check.day <= day
}

// Whether `last` is the last word on the gauge by `day`. Of one day's checks, that's the one that
// was entered last.
pub spec fn is_last_check(last: Check, gauge_id: Str, checks: [Check], day: Date) -> Bool {
  checks.has(last) and counts_by(last, gauge_id, day) and every other in checks {
    if counts_by(other, gauge_id, day) {
      other.day < last.day or (other.day == last.day and other.number <= last.number)
    }
  }
}

// This is true of the saved checks, since each is saved under its own number.
pub spec fn are_numbered_apart(checks: [Check]) -> Bool {
  every check in checks {
    every other in checks { check.number != other.number or check == other }
  }
}

// The gauge's latest check on or before `day`, leaving out any that's withdrawn.
pub fn last_check(gauge_id: Str, checks: [Check], day: Date) -> Check? {
  claim if result is some(last) { is_last_check(last, gauge_id, checks, day) }
  claim (result is none) == (not any check in checks { counts_by(check, gauge_id, day) })

  checks
    .filter(check => check.gauge_id == gauge_id and check.withdrawal is none and check.day <= day)
    .max_by(check => check.place())
}

// Whether the gauge had failed by `day`, and hadn't passed again.
pub fn had_failed(gauge_id: Str, checks: [Check], day: Date) -> Bool {
  claim if result {
    any failure in checks { failure.is_failure_of(gauge_id) and failure.day <= day }
  }

  claim every failure in checks {
    spec is_unrepaired = every good in checks {
      not good.is_good_for(gauge_id) or good.place() < failure.place() or good.day > day
    }

    if failure.is_failure_of(gauge_id) and failure.day <= day and is_unrepaired { result }
  }

  // The last check decides, so a repair clears the gauge even on the day that it failed.
  claim if are_numbered_apart(checks) {
    every last in checks {
      if is_last_check(last, gauge_id, checks, day) { result == (last.result is :failed) }
    }
  }

  last_check(gauge_id, checks, day)?.result == :failed
}

// ## The harm that must never happen

// No pass that's dated while its gauge was out of use escapes reexamination, however it came to be
// saved: before the office heard of the failure, or after a good check that was then withdrawn.
pub proof fn a_failed_gauge_passes_nothing_unexamined(test: Test, checks: [Check]) {
  require had_failed(test.gauge_id, checks, test.day)

  claim verdicts.verdict(test, checks) is not :passed
}

// If a gauge may be used, then no failure on an earlier day recalls the test that's recorded next.
pub proof fn a_repair_ends_the_recalls(test: Test, checks: [Check]) {
  require are_numbered_apart(checks) and not had_failed(test.gauge_id, checks, test.day)
  require every check in checks { check.number < test.number }

  claim every failure in checks {
    failure.day >= test.day or not verdicts.reaches(failure, test, checks)
  }
}
