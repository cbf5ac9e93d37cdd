// Putting right a test that was recorded wrongly. What it said before stays on its report.
import calls { Seen }
import server/backend { Now, User }
import ../share/pressure { Pressure }
import ../share/readings
import ./access
import ./entries { NewReading }
import ./gauge_use
import ./locks
import ./records { Correction, Reason, Test, Withdrawal }
import ./roles { Role }
import ./rules
import ./state { State }
import ./verdicts

// `seen` has the readings that were on the screen, which may since have been corrected elsewhere.
// `typed` has all of them, even those that stay as they are.
export mutation correct(
  user: User,
  edit db: State,
  now: Now,
  number: Int,
  seen: Seen<List<Pressure?>>,
  typed: List<NewReading>,
  reason: Reason,
) {
  claim if succeeds {
    db.tests.row(number) is some(saved)
      and entries.are_saved_as(typed, saved.readings)
      and saved.corrections.last()?.reason == reason
      and db.tests.differs_only_at((old db).tests, number)
  }

  var test = access.test_to_change(db, user, number, :correct)
  seen.check_unchanged(readings.pressures(test.readings))
  parts = readings.parts_of(test.readings)
  if not entries.fit(typed, parts) { fail calls.invalid("Those aren't this test's parts.") }

  placed = entries.place(typed, parts)
  if placed == test.readings { fail calls.invalid("Those are the readings already.") }
  if readings.are_blanked(test.readings, placed) {
    fail calls.invalid("A correction can't blank a reading.")
  }

  if readings.are_raised(test.readings, placed) {
    _ = access.test_to_change(db, user, number, :raise)
  }

  test.corrections.push(Correction { was: test.readings, reason, at: now })
  test.readings = entries.whole_test(placed)
  db.tests.put(number, test)
}

// `seen` is how many times the gauge had been corrected when the dialog opened. The gauge itself
// wouldn't show that it had been changed and changed back.
export mutation correct_gauge(
  user: User,
  edit db: State,
  now: Now,
  number: Int,
  seen: Seen<Int>,
  gauge_id: Text,
  reason: Reason,
) {
  spec checks = access.checks(old db, user)

  claim if (old db).tests.row(number) is some(was)
      and (user.role == Role.technician.rank() or user.role == Role.admin.rank()) {
    spec moved = Test { ..was, gauge_id }
    spec is_fair = was.technician_id == user.id
      and was.withdrawal is none
      and seen.value == was.gauge_correction_count()
      and gauge_id != was.gauge_id
      and (old db).gauges.row(gauge_id)?.is_retired == false
    spec is_held_back = locks.is_freed(was, moved, checks)
      or (readings.pass(was.readings) and gauge_use.had_failed(gauge_id, checks, was.day))
    succeeds
      == (is_fair
        and not is_held_back
        and not would_bring_to_rest(old db, number, with_gauge(was, gauge_id, reason, now)))
  }

  claim if succeeds {
    (old db).tests.row(number) is some(was)
      and db.tests.row(number) is some(saved)
      and saved == Test { ..was, gauge_id, corrections: saved.corrections }
      and saved.corrections.last() is some(latest)
      and latest.old_gauge_id == was.gauge_id
      and latest.reason == reason
      and db.tests.differs_only_at((old db).tests, number)
  }

  // Nobody gets a valve off the retest list this way, or a test out of its lock.
  claim if (old db).tests.row(number) is some(was) and db.tests.row(number) is some(saved) {
    (verdicts.verdict(was, checks) is not :recalled or verdicts.verdict(saved, checks) is :recalled)
      and (locks.lock(was, checks) is :unlocked or locks.lock(saved, checks) is not :unlocked)
  }

  // No pass gets a gauge that was out of use, and no valve comes to rest on late passes.
  claim if succeeds and db.tests.row(number) is some(saved) and readings.pass(saved.readings) {
    not gauge_use.had_failed(saved.gauge_id, db.checks.all().values(), saved.day)
  }

  claim if succeeds and db.tests.row(number) is some(saved) {
    not rules.is_resting(db, saved.valve_id) or rules.is_resting(old db, saved.valve_id)
  }

  test = access.test_to_change(db, user, number, :correct_gauge)
  seen.check_unchanged(
    test.gauge_correction_count(),
    message: "This test's gauge was corrected elsewhere. Press Cancel, and check the report.",
  )
  if gauge_id == test.gauge_id {
    fail calls.invalid("That's this test's gauge already.", field: "gauge_id")
  }

  if access.gauge(db, user, gauge_id).is_retired {
    fail calls.invalid("The office has retired that gauge.", field: "gauge_id")
  }

  move_if_recalls_hold(edit db, user, number, test, with_gauge(test, gauge_id, reason, now))
}

fn with_gauge(test: Test, gauge_id: Str, reason: Reason, at: Moment) -> Test {
  var moved = Test { ..test, gauge_id }
  moved.corrections.push(Correction { was: test.readings, reason, at, old_gauge_id: test.gauge_id })
  moved
}

// Whether saving `moved` would bring its valve to rest on late passes.
spec fn would_bring_to_rest(db: State, number: Int, moved: Test) -> Bool {
  var after = copy db
  after.tests.put(number, moved)
  rules.is_resting(after, moved.valve_id) and not rules.is_resting(db, moved.valve_id)
}

// Saves `moved` in place of `test`, unless that would be a way around what a failed check means.
fn move_if_recalls_hold(edit db: State, user: User, number: Int, test: Test, moved: Test) {
  checks = access.checks(db, user)
  if locks.is_freed(test, moved, checks) {
    fail calls.forbidden(
      "This test is locked, so it can't move to a gauge that would unlock it or restore its pass. The office can withdraw the test, so that it can be recorded again."
    )
  }

  if readings.pass(moved.readings) and gauge_use.had_failed(moved.gauge_id, checks, moved.day) {
    fail calls.invalid(
      "That gauge had failed its check by then, so it can't pass a valve. Have this test withdrawn, and test the valve again with another.",
      field: "gauge_id",
    )
  }

  // Moving any of a valve's tests can bring it to rest on late passes, so it's judged by what the
  // valve is left with. A refusal saves nothing.
  was_resting = rules.is_resting(db, test.valve_id)
  db.tests.put(number, moved)
  if rules.is_resting(db, test.valve_id) and not was_resting {
    fail calls.invalid(
      "That gauge has failed since, so this valve needs a retest with a sound gauge. Have this test withdrawn, or correct it after the retest.",
      field: "gauge_id",
    )
  }
}

// `seen` is how many corrections of either kind the report had. The readings and the gauge wouldn't
// show one that had been changed and changed back.
export mutation withdraw(
  user: User,
  edit db: State,
  now: Now,
  number: Int,
  seen: Seen<Int>,
  reason: Reason,
) {
  claim if succeeds {
    (old db).tests.row(number) is some(was) and was.corrections.size == seen.value
  }

  var test = access.test_to_change(db, user, number, :withdraw)

  // These are the page's own words for a change that it has already heard of.
  seen.check_unchanged(
    test.corrections.size,
    message: "That wasn't saved, because this has changed since you opened it. Please check it and try again.",
  )
  test.withdrawal = Withdrawal { reason, by_id: user.id, at: now, last_number: db.last_number }
  db.tests.put(number, test)
}
