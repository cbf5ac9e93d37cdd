import time
import ../share/pressure { Pressure }
import ../share/readings { Readings, usual }
import ./testing/samples { day, failed_on, good_on, test_on, withdrawn }

test "a reading at the minimum passes, and one just below it fails" {
  expect verdict(test_on(5, 2.0), []) is :passed
  expect verdict(test_on(5, 1.99), []) is :failed
}

test "a pass survives only if its margin is more than the error" {
  checks = [failed_on(9, 0.3)]
  expect verdict(test_on(5, 2.31), checks) is :stands
  expect verdict(test_on(5, each(2.3, 2.29, 2.0)), checks) is :recalled
  expect verdict(test_on(5, 1.9), checks) is :failed
}

test "a test fails by any one part, and is recalled by any one margin" {
  cases: List<(Readings, Verdict)> = [
    (usual([5.31, 1.31, 2.31]), :stands),
    (usual([5.3, 2.0, 3.0]), :recalled),
    (usual([9.0, 1.3, 3.0]), :recalled),
    (usual([9.0, 2.0, 2.3]), :recalled),
    (usual([9.0, 0.99, 4.0]), :failed),
    (usual([none, none, 1.99]), :failed),
  ]

  for (taken, expected) in cases {
    expect verdict(Test { ..test_on(5, 2.0), readings: taken }, [failed_on(9, 0.3)]) == expected
  }
}

test "a failure reaches back to the day of the last good check, and on to the next" {
  checks = [
    good_on(30, number: 4),
    failed_on(20, 0.5, number: 3),
    good_on(10, number: 2),
    good_on(1),
  ]
  expect verdict(test_on(each(1, 9, 30, 31), 2.1), checks) is :passed
  expect verdict(test_on(each(10, 15, 20, 21, 29), 2.1), checks) is :recalled
}

test "a test on the day of a repair is in doubt if it was recorded before the repair was" {
  checks = [failed_on(20, 0.5), good_on(30, number: 51)]
  expect verdict(test_on(30, 2.1, number: 50), checks) is :recalled
  expect verdict(test_on(30, 2.1, number: 52), checks) is :passed
}

test "a good check that's entered before that day's failure vouches for no test" {
  checks = [good_on(20, number: 2), failed_on(20, 0.5, number: 3)]
  expect verdict(test_on(each(5, 20, 21), 2.1), checks) is :recalled
}

test "a repair on the day of the failure doesn't vouch for the tests up to that day" {
  checks = [failed_on(20, 0.5, number: 2), good_on(20, number: 3)]
  expect verdict(test_on(each(5, 20), 2.1), checks) is :recalled
  expect verdict(test_on(21, 2.1), checks) is :passed
}

test "a failure reaches on to its gauge's next good check that counts, even on its own day" {
  failure = failed_on(20, 0.5, number: 5)
  others = [
    good_on(20, number: 4),
    Check { ..good_on(22, number: 6), withdrawal: withdrawn },
    Check { ..good_on(23, number: 7), gauge_id: "other" },
    failed_on(24, 0.1, number: 8),
  ]

  expect reaches_on_to(failure, others) is none
  expect reaches_on_to(failure, others + [good_on(40, number: 9), good_on(30)]) == day(30)
  expect reaches_on_to(failure, others + [good_on(20, number: 9)]) == day(20)
}

test "a pass has to survive the largest error that reaches it" {
  checks = [failed_on(20, each(0.1, 0.6)), failed_on(25, 0.4, number: 3)]
  expect verdict(test_on(5, 2.3), checks) is :recalled
  expect verdict(test_on(5, 2.7), checks) is :stands
}

test "a withdrawn check, or one of another gauge, counts for nothing" {
  (good, failure, close_pass) = (good_on(10), failed_on(20, 0.5), test_on(5, 2.1))
  expect verdict(close_pass, [Check { ..failure, withdrawal: withdrawn }]) is :passed
  expect verdict(close_pass, [Check { ..failure, gauge_id: "other" }]) is :passed
  expect verdict(close_pass, [Check { ..good, withdrawal: withdrawn }, failure]) is :recalled
  expect verdict(close_pass, [Check { ..good, gauge_id: "other" }, failure]) is :recalled
}

// The days are few, so that records often share one.
type SomeDay = Int where 1 <= it <= 6
type Tenths = Int where 0 <= it <= 4

// This walks along the gauge's checks from the test, where `reaches` looks for one in between.
fn largest_error_by_walking(test: Test, checks: [Check]) -> Pressure? {
  in_order = checks.sorted_by(check => (check.day, check.number))
  var errors = List<Pressure>()
  var vouched_on: Date? = none
  for check in in_order.filter(it => it.day >= test.day) {
    // A good check only holds back the failures of later days.
    if vouched_on is some(good_day) and good_day < check.day { break }
    if check.result is :failed {
      errors.push(check.error)
    } else if check.day > test.day {
      vouched_on = check.day
    }
  }

  for check in in_order.reversed().filter(it => it.day <= test.day) {
    was_recorded_first = check.day < test.day or check.number < test.number
    if check.result is :failed { errors.push(check.error) } else if was_recorded_first { break }
  }

  errors.max()
}

test "the worst failure is the one found by walking the gauge's history" (
  history: List<(SomeDay, Tenths)>,
  tested: SomeDay,
  recorded_after: Tenths,
) {
  var checks = List<Check>()
  for i, (count, tenths) in history {
    error = Pressure.of(pressure.Psi.units(tenths * 10)) else panic("that's small")
    checks.push(
      if tenths < 2 {
        good_on(count, number: i * 2)
      } else {
        failed_on(count, error, number: i * 2)
      }
    )
  }

  test = test_on(tested, 2.2, number: recorded_after * 2 - 1)
  expect worst_failure(test, checks)?.error == largest_error_by_walking(test, checks)
}
