import ./testing/samples { failed_on, good_on, test_on, withdrawn }

test "a withdrawn failure locks only the tests that it would have reexamined" {
  failure = Check { ..failed_on(20, 0.5), withdrawal: Withdrawal { ..withdrawn, last_number: 50 } }
  checks = [good_on(10), failure, good_on(30, number: 3)]
  expect lock(test_on(each(10, 20, 29), each(1.0, 2.1, 9.0)), checks) is :withdrawn_failure
  expect lock(test_on(each(9, 30), 2.1), checks) is :unlocked
  expect lock(test_on(15, 2.1), [Check { ..failure, gauge_id: "other" }]) is :unlocked
  expect lock(test_on(15, 2.1), [Check { ..failure, result: :good }]) is :unlocked
}

test "a failure that an earlier release withdrew locks the tests recorded up to that moment" {
  checks = [Check { ..failed_on(20, 0.5), withdrawal: withdrawn }]
  (number, later_by) = (each(1, 3), each(-1ms, 0s, 1ms))
  test = Test { ..test_on(10, 2.1, number), recorded_at: withdrawn.at + later_by }

  // Test 1 was recorded before the failure itself, whatever the clock said.
  expect (lock(test, checks) is :unlocked) == (number == 3 and later_by == 1ms)
}
