import ./testing/samples { day, failed_on, good_on, withdrawn }

test "of one day's checks, the one that's entered last decides whether the gauge may be used" {
  (failure, repair) = (failed_on(20, 0.5, number: 2), good_on(20, number: 3))
  expect not had_failed("g", [repair, failure], day(each(19, 20, 21)))
  expect had_failed("g", [repair, Check { ..failure, number: 4 }], day(each(20, 9_000)))
  expect had_failed("g", [Check { ..repair, withdrawal: withdrawn }, failure], day(20))
  expect not had_failed("g", [], day(20)) and not had_failed("other", [failure], day(20))
}
