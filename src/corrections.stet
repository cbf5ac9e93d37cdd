// Putting right a test that was recorded wrongly. What it said before stays on its report.
import calls { Seen }
import server/backend { Now, User }
import ../share/pressure { Pressure }
import ../share/readings
import ./access
import ./entries { NewReading }
import ./records { Correction, Reason, Withdrawal }
import ./state { State }

// `seen` has the readings that were on the screen, which may since have been corrected elsewhere.
// `typed` has all of them, even those that stay as they are.
export mutation correct(
  user: User,
  edit db: State,
  now: Now,
  number: Int,
  seen: Seen<List<Pressure?>>,
  typed: List<NewReading>,
  reason: Reason,
) {
  claim if succeeds {
    db.tests.row(number) is some(saved)
      and entries.are_saved_as(typed, saved.readings)
      and saved.corrections.last()?.reason == reason
      and db.tests.differs_only_at((old db).tests, number)
  }

  var test = access.test_to_change(db, user, number, :correct)
  seen.check_unchanged(readings.pressures(test.readings))
  parts = readings.parts_of(test.readings)
  if not entries.fit(typed, parts) { fail calls.invalid("Those aren't this test's parts.") }

  placed = entries.place(typed, parts)
  if placed == test.readings { fail calls.invalid("Those are the readings already.") }
  if readings.are_blanked(test.readings, placed) {
    fail calls.invalid("A correction can't blank a reading.")
  }

  if readings.are_raised(test.readings, placed) {
    _ = access.test_to_change(db, user, number, :raise)
  }

  test.corrections.push(Correction { was: test.readings, reason, at: now })
  test.readings = entries.whole_test(placed)
  db.tests.put(number, test)
}

export mutation withdraw(
  user: User,
  edit db: State,
  now: Now,
  number: Int,
  seen: Seen<List<Pressure?>>,
  reason: Reason,
) {
  var test = access.test_to_change(db, user, number, :withdraw)
  seen.check_unchanged(readings.pressures(test.readings))
  test.withdrawal = Withdrawal { reason, by_id: user.id, at: now, last_number: db.last_number }
  db.tests.put(number, test)
}
