// Which tests are locked. No reading of one can be raised or filled in, only the office can
// withdraw it, and correcting its gauge can't free it.
import ./gauge_use
import ./records { Check, Test, Withdrawal }
import ./verdicts

// What locks a test.
pub type Lock = unlocked | failure | withdrawn_failure

pub fn lock(test: Test, checks: [Check]) -> Lock {
  claim (result is :failure) == (any failure in checks { verdicts.reaches(failure, test, checks) })

  // So a failing reading from a gauge that was out of use can't be raised to a pass.
  claim if gauge_use.had_failed(test.gauge_id, checks, test.day) { result is :failure }

  // A withdrawn failure locks no test that it never reached, or that was recorded afterwards.
  claim if result is :withdrawn_failure {
    any failure in checks {
      failure.withdrawal is some(withdrawal)
        and test.number <= (withdrawal.last_number else test.number)
        and verdicts.reaches(Check { ..failure, withdrawal: none }, test, checks)
    }
  }

  if verdicts.worst_failure(test, checks) is not none { return :failure }
  is_still_locked = checks.any(check => {
    was_withdrawn_after(check, test) and verdicts.would_reach(check, test, checks)
  })

  if is_still_locked { :withdrawn_failure } else { :unlocked }
}

fn was_withdrawn_after(check: Check, test: Test) -> Bool {
  withdrawal = check.withdrawal else return false
  match withdrawal.last_number {
    some(last) => test.number <= last
    none => test.number < check.number or test.recorded_at <= withdrawal.at
  }
}

// Whether a test would slip out of its lock or its recall by becoming `moved`, which names another
// gauge.
pub fn is_freed(test: Test, moved: Test, checks: [Check]) -> Bool {
  (lock(test, checks) is not :unlocked and lock(moved, checks) is :unlocked)
    or (verdicts.verdict(test, checks) is :recalled
      and verdicts.verdict(moved, checks) is not :recalled)
}

// ## The harm that must never happen

// Withdrawing a check unlocks no test that had been recorded by then.
pub proof fn a_withdrawal_unlocks_nothing(
  test: Test,
  before: [Check],
  after: [Check],
  was: Check,
  withdrawal: Withdrawal,
) {
  require was.withdrawal is none and withdrawal.last_number is some(last) and test.number <= last
  require after.has(Check { ..was, withdrawal })
  require every check in before { check == was or after.has(check) }
  require every check in after { check == Check { ..was, withdrawal } or before.has(check) }

  claim if lock(test, before) is not :unlocked { lock(test, after) is not :unlocked }
}
