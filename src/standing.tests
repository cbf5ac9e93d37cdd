import time
import ./testing/samples { day, failed_on, test_on, withdrawn }

fn listed_numbers(tests: [Test], checks: [Check]) -> List<Int> {
  retest_list(tests, checks, Set()).map(test => test.number)
}

test "a pass is good through the same date a year later" {
  pass = test_on(10, 2.0)
  expect status(pass, [], day(each(10, 344))) is :in_date
  expect status(pass, [], day(each(345, 375))) is :due_soon
  expect status(pass, [], day(376)) is :overdue
  expect "{calendar.year_after(time.Date.of(2028, 2, 29) else never)}" == "2029-02-28"
}

test "a recalled pass needs a retest even when it's old, and a failure stays one" {
  checks = [failed_on(20, 0.5)]
  expect status(test_on(10, 2.5), checks, day(each(20, 900))) is :retest
  expect status(test_on(10, 1.9), checks, day(each(20, 900))) is :failed
  expect status(test_on(10, 2.6), checks, day(20)) is :in_date
  expect status(none, checks, day(20)) is :untested
}

test "a valve with two passes that two failures recall is listed once" {
  tests = [test_on(12, 2.1, number: 10), test_on(10, 2.1, number: 11)]
  expect listed_numbers(tests, [failed_on(20, 0.5), failed_on(21, 0.6, number: 3)]) == [10]
  expect retest_list(tests, [failed_on(20, 0.5)], Set.of(["v"])).is_empty()
}

test "only a later test takes a valve off the list, unless that's withdrawn" {
  (recalled, checks) = (test_on(10, 2.1, number: 10), [failed_on(20, 0.5)])
  later = Test { ..test_on(each(10, 25), each(1.0, 3.0), number: 11), gauge_id: "other" }
  expect listed_numbers([later, recalled], checks).is_empty()
  expect listed_numbers([recalled, Test { ..later, withdrawal: withdrawn }], checks) == [10]
  expect listed_numbers([recalled, Test { ..later, day: day(9) }], checks) == [10]
}
