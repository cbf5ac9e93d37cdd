// Putting right a test that was recorded wrongly. What it said before stays on its report.
import calls { Seen }
import server/backend { Now, User }
import ../share/pressure { Pressure }
import ../share/readings
import ./access
import ./entries { NewReading }
import ./records { Correction, Reason, Test, Withdrawal }
import ./roles { Role }
import ./standing
import ./state { State }
import ./verdicts

// `seen` has the readings that were on the screen, which may since have been corrected elsewhere.
// `typed` has all of them, even those that stay as they are.
export mutation correct(
  user: User,
  edit db: State,
  now: Now,
  number: Int,
  seen: Seen<List<Pressure?>>,
  typed: List<NewReading>,
  reason: Reason,
) {
  claim if succeeds {
    db.tests.row(number) is some(saved)
      and entries.are_saved_as(typed, saved.readings)
      and saved.corrections.last()?.reason == reason
      and db.tests.differs_only_at((old db).tests, number)
  }

  var test = access.test_to_change(db, user, number, :correct)
  seen.check_unchanged(readings.pressures(test.readings))
  parts = readings.parts_of(test.readings)
  if not entries.fit(typed, parts) { fail calls.invalid("Those aren't this test's parts.") }

  placed = entries.place(typed, parts)
  if placed == test.readings { fail calls.invalid("Those are the readings already.") }
  if readings.are_blanked(test.readings, placed) {
    fail calls.invalid("A correction can't blank a reading.")
  }

  if readings.are_raised(test.readings, placed) {
    _ = access.test_to_change(db, user, number, :raise)
  }

  test.corrections.push(Correction { was: test.readings, reason, at: now })
  test.readings = entries.whole_test(placed)
  db.tests.put(number, test)
}

// `seen` is how many times the gauge had been corrected when the dialog opened. The gauge itself
// wouldn't show that it had been changed and changed back.
export mutation correct_gauge(
  user: User,
  edit db: State,
  now: Now,
  number: Int,
  seen: Seen<Int>,
  gauge_id: Text,
  reason: Reason,
) {
  spec checks = access.checks(old db, user)

  claim if (old db).tests.row(number) is some(was)
      and (user.role == Role.technician.rank() or user.role == Role.admin.rank()) {
    spec moved = Test { ..was, gauge_id }
    spec is_fair = was.technician_id == user.id
      and was.withdrawal is none
      and seen.value == was.gauge_correction_count()
      and gauge_id != was.gauge_id
      and (old db).gauges.row(gauge_id)?.is_retired == false
    spec is_held_back = verdicts.is_freed(was, moved, checks)
      or (readings.pass(was.readings) and verdicts.had_failed(gauge_id, checks, was.day))
      or standing.skips_a_retest(moved, access.tests_of_valve(old db, user, was.valve_id), checks)
    succeeds == (is_fair and not is_held_back)
  }

  claim if succeeds {
    (old db).tests.row(number) is some(was)
      and db.tests.row(number) is some(saved)
      and saved == Test { ..was, gauge_id, corrections: saved.corrections }
      and saved.corrections.last() is some(latest)
      and latest.old_gauge_id == was.gauge_id
      and latest.reason == reason
      and db.tests.differs_only_at((old db).tests, number)
  }

  // Nobody gets a valve off the retest list this way, or a test out of its lock.
  claim if (old db).tests.row(number) is some(was) and db.tests.row(number) is some(saved) {
    (verdicts.verdict(was, checks) is not :recalled or verdicts.verdict(saved, checks) is :recalled)
      and (verdicts.lock(was, checks) is :unlocked or verdicts.lock(saved, checks) is not :unlocked)
  }

  claim if succeeds and db.tests.row(number) is some(saved) {
    not standing.skips_a_retest(saved, access.tests_of_valve(old db, user, saved.valve_id), checks)
  }

  test = access.test_to_change(db, user, number, :correct_gauge)
  seen.check_unchanged(
    test.gauge_correction_count(),
    message: "This test's gauge was corrected elsewhere. Press Cancel, and check the report.",
  )
  if gauge_id == test.gauge_id {
    fail calls.invalid("That's this test's gauge already.", field: "gauge_id")
  }

  if access.gauge(db, user, gauge_id).is_retired {
    fail calls.invalid("The office has retired that gauge.", field: "gauge_id")
  }

  var moved = Test { ..test, gauge_id }
  moved.corrections.push(Correction {
    was: test.readings,
    reason,
    at: now,
    old_gauge_id: test.gauge_id,
  })

  check_recalls_hold(db, user, test, moved)
  db.tests.put(number, moved)
}

// Naming another gauge mustn't be a way around what a failed check means for a test.
fn check_recalls_hold(db: State, user: User, test: Test, moved: Test) {
  checks = access.checks(db, user)
  if verdicts.is_freed(test, moved, checks) {
    fail calls.forbidden(
      "This test is locked, so it can't move to a gauge that would unlock it or restore its pass. The office can withdraw the test, so that it can be recorded again."
    )
  }

  if readings.pass(moved.readings) and verdicts.had_failed(moved.gauge_id, checks, moved.day) {
    fail calls.invalid(
      "That gauge had failed its check by then, so it can't pass a valve. Have this test withdrawn, and test the valve again with another.",
      field: "gauge_id",
    )
  }

  if standing.skips_a_retest(moved, access.tests_of_valve(db, user, moved.valve_id), checks) {
    fail calls.invalid(
      "That gauge has failed since, so this valve needs a retest with a sound gauge. Have this test withdrawn, or correct it after the retest.",
      field: "gauge_id",
    )
  }
}

export mutation withdraw(
  user: User,
  edit db: State,
  now: Now,
  number: Int,
  seen: Seen<List<Pressure?>>,
  reason: Reason,
) {
  var test = access.test_to_change(db, user, number, :withdraw)
  seen.check_unchanged(readings.pressures(test.readings))
  test.withdrawal = Withdrawal { reason, by_id: user.id, at: now, last_number: db.last_number }
  db.tests.put(number, test)
}
