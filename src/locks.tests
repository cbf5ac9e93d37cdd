import test_tabs { css }
import server/scenarios { kill, move_clock, start }
import ./checks
import ./main { play }
import ./testing/office { Office, after_september, july_pass, september_failure }
import ./testing/requests { correcting, withdrawing }
import ./testing/samples { failed_on, good_on, test_on, withdrawn }
import ./testing/users { signed_in }

test "a withdrawn failure locks only the tests that it would have reexamined" {
  failure = Check { ..failed_on(20, 0.5), withdrawal: Withdrawal { ..withdrawn, last_number: 50 } }
  checks = [good_on(10), failure, good_on(30, number: 3)]
  expect lock(test_on(each(10, 20, 29), each(1.0, 2.1, 9.0)), checks) is :withdrawn_failure
  expect lock(test_on(each(9, 30), 2.1), checks) is :unlocked
  expect lock(test_on(15, 2.1), [Check { ..failure, gauge_id: "other" }]) is :unlocked
  expect lock(test_on(15, 2.1), [Check { ..failure, result: :good }]) is :unlocked
}

test "a failure that an earlier release withdrew locks the tests recorded up to that moment" {
  checks = [Check { ..failed_on(20, 0.5), withdrawal: withdrawn }]
  (number, later_by) = (each(1, 3), each(-1ms, 0s, 1ms))
  test = Test { ..test_on(10, 2.1, number), recorded_at: withdrawn.at + later_by }

  // Test 1 was recorded before the failure itself, whatever the clock said.
  expect (lock(test, checks) is :unlocked) == (number == 3 and later_by == 1ms)
}

// ## Scenes

const record_again = "The office can withdraw the test, so that it can be recorded again."

fn withdraw_failure(office: Office) {
  office.olga.send(Server.checks.withdraw(september_failure, "Mistyped"))
}

test "withdrawing a failure restores its passes, and keeps them locked" with scenarios {
  play(() => {
    office = after_september()
    withdraw_failure(office)
    expect office.status(office.a) is :in_date
    for call in [correcting(july_pass, 5.2, 6.0), withdrawing(july_pass)] {
      expect office.ann.send(call) fails e
        and e.message.contains(record_again)
        and not e.message.contains("fail")
    }

    office.ann.send(correcting(july_pass, 5.2, 5.05))
    office.ann.send(correcting(office.record(office.b, office.g, "08-01", 5.2), 5.2, 5.5))
    _ = office.check(office.g, "09-01", error: 0.4)
    expect office.retest_list() == ["A"]
  })
}

test "a correction says how to get past a withdrawn failure's lock, and that works"
    with scenarios, test_tabs {
  play(() => {
    office = after_september()
    withdraw_failure(office)
    tab = office.ann.open_tab("/tests/{july_pass}")
    expect not tab.is_visible("Withdraw")
    tab.click("Correct the readings")
    expect tab.has_text(css("form"), record_again) and not tab.screen().contains("fail")

    each(office.olga, signed_in("admin")).send(withdrawing(july_pass))
    expect office.verdict(office.record(office.a, office.g, "07-01", 6.0)) is :passed
  })
}

test "the office is told that a failure's tests stay locked, before withdrawing it"
    with scenarios, test_tabs {
  play(() => {
    office = after_september()
    number = each(september_failure, office.check(office.h, "09-01"))
    tab = office.olga.open_tab("/checks/{number}")
    tab.click("Withdraw")
    expect tab.has_text(css("form"), "stay locked") == (number == september_failure)
  })
}

test "a failure that's entered again is the reason for the lock" with scenarios {
  play(() => {
    office = after_september()
    withdraw_failure(office)
    _ = office.check(office.g, "09-01", error: 0.4)
    expect office.ann.send(correcting(july_pass, 5.2, 6.0)) fails e
      and e.message
        == "Its gauge has failed, so its readings can only be lowered, and no blank can be filled."
  })
}

test "a withdrawn failure locks just what was recorded before, whatever the server's clock does"
    with scenarios {
  play(() => {
    (office, admin, step) = (after_september(), signed_in("admin"), each(0s, -30s, -1h))
    earlier = office.record(office.b, office.g, "08-01", 5.2, by: admin)
    move_clock(step)
    withdraw_failure(office)
    move_clock(step)
    later = office.record(office.b, office.g, "08-01", 5.2, by: admin)
    kill()
    start([])
    expect admin.send(correcting(earlier, 5.2, 6.0)) fails e and e.message.contains(record_again)
    admin.send(correcting(later, 5.2, 6.0))
  })
}
