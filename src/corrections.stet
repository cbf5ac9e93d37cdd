// Putting right a test that was recorded wrongly. What it said before stays on its report.
import calls { Seen }
import server/backend { Now, User }
import ../share/pressure { Pressure }
import ../share/readings { Reading }
import ./access
import ./records { Correction, Reason, Withdrawal }
import ./state { State }

// `seen` is the reading that was on the screen, which may since have been corrected elsewhere.
export mutation correct(
  user: User,
  edit db: State,
  now: Now,
  number: Int,
  seen: Seen<Pressure>,
  reading: Pressure,
  reason: Reason,
) {
  claim if succeeds {
    db.tests.row(number) is some(saved)
      and saved.readings[0].psi == reading
      and saved.corrections.last()?.reason == reason
      and db.tests.differs_only_at((old db).tests, number)
  }

  var test = access.test_to_change(db, user, number, :correct)
  (part, was) = readings.closest(test.readings)
  seen.check_unchanged(was)
  if reading == was {
    fail calls.invalid("That's the reading already.", field: "reading")
  }

  if reading > was { _ = access.test_to_change(db, user, number, :raise) }

  test.corrections.push(Correction { was: test.readings, reason, at: now })
  test.readings = [Reading { part, psi: reading }]
  db.tests.put(number, test)
}

export mutation withdraw(
  user: User,
  edit db: State,
  now: Now,
  number: Int,
  seen: Seen<Pressure>,
  reason: Reason,
) {
  var test = access.test_to_change(db, user, number, :withdraw)
  seen.check_unchanged(readings.closest(test.readings).1)
  test.withdrawal = Withdrawal { reason, by_id: user.id, at: now, last_number: db.last_number }
  db.tests.put(number, test)
}
