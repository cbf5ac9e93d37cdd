import ./testing/samples { failed_on, good_on, test_on, withdrawn }

fn of_valve(valve_id: Str, take test: Test) -> Test { Test { ..test, valve_id } }
fn numbers(tests: [Test]) -> List<Int> { tests.map(test => test.number) }

test "a review sorts tests that come in any order, and share a day" {
  failure = failed_on(20, 0.3)
  tests = [
    of_valve("twice", test_on(12, 2.1, number: 11)),
    of_valve("twice", test_on(12, 2.1, number: 10)),
    of_valve("tie", test_on(10, 2.3, number: 12)),
    of_valve("retired", test_on(11, 2.1, number: 13)),
    of_valve("clear", test_on(9_000, 2.31, number: 14)),
    of_valve("failed", test_on(15, 1.99, number: 15)),
    of_valve("earlier", test_on(9, 2.1, number: 16)),
    Test { ..of_valve("tie", test_on(19, 9.0, number: 17)), withdrawal: withdrawn },
  ]

  found = of(failure, tests, [failure, good_on(10)], Set.of(["retired"]))
  expect numbers(found.to_retest) == [12, 11]
  expect numbers(found.standing) == [15, 14]
  expect numbers(found.closed) == [13, 10]
  expect found.size() == 6 and found.larger_error is none
  expect of(failure, [], [failure], Set()).size() == 0
}

test "a larger error is only mentioned if it reaches one of the review's tests" {
  (failure, worse) = (failed_on(20, 0.3), failed_on(30, 0.6, number: 4))
  tests = [test_on(10, 2.5)]
  expect of(failure, tests, [failure, worse], Set()).larger_error == 0.6
  expect of(failure, tests, [failure, good_on(25), worse], Set()).larger_error is none
  expect of(failure, tests, [failure, failed_on(30, 0.3, number: 4)], Set()).larger_error is none
}
