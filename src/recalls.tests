// What can and can't be done to a valve once its gauge has failed. Each scene starts from
// `after_september`.
import test_tabs { css }
import server/scenarios { kill, move_clock, start }
import ../share/pressure { Pressure }
import ./checks
import ./gauges
import ./main { play }
import ./valve_tests
import ./valves
import ./testing/office { Office, after_september, july_pass, september_failure }
import ./testing/requests { add_valve, correcting, withdrawing }
import ./testing/users { joined, signed_in }

// ## Late passes

pub const retest_first =
  "This valve needs a retest with a sound gauge. This paperwork can be entered afterwards."

test "nobody's late pass with the failed gauge takes a valve off the list" with scenarios {
  play(() => {
    office = after_september()
    (on, reading): (Str, Pressure) = (each("07-01", "08-31"), each(6.0, 5.0))
    for by in [copy office.ann, joined("bo"), signed_in("admin")] {
      expect office.record(office.a, office.g, on, reading, by: by) fails e
        and e.message == retest_first
    }

    expect office.retest_list() == ["A"]
    expect office.olga.send(Server.valve_tests.of_valve(office.a)).size == 1
  })
}

test "a late pass is saved if it isn't the latest, or its valve isn't recalled or failed"
    with scenarios {
  play(() => {
    (office, bo) = (after_september(), joined("bo"))
    _ = office.record(office.a, office.g, "06-15", 6.0, by: bo)
    expect office.verdict(office.record(office.b, office.g, "08-31", 6.0, by: bo)) is :stands
    expect office.status(office.b) is :in_date and office.retest_list() == ["A"]
  })
}

test "lowering a recalled pass to a failure doesn't let a late pass in" with scenarios {
  play(() => {
    office = after_september()
    office.ann.send(correcting(july_pass, 5.2, 4.99))
    expect office.record(office.a, office.g, "08-31", 6.0) fails e and e.message == retest_first
  })
}

test "a failed valve takes a late pass only once it has been retested" with scenarios {
  play(() => {
    (office, bo) = (after_september(), joined("bo"))
    _ = office.record(office.a, office.g, "08-01", 4.5, by: bo)
    expect office.status(office.a) is :failed
    expect office.record(office.a, office.g, "08-02", 6.0, by: bo) fails e
      and e.message == retest_first
    _ = office.record(office.a, office.h, "09-02", 5.2, by: bo)
    expect office.status(office.a) is :in_date
    expect office.verdict(office.record(office.a, office.g, "08-02", 6.0, by: bo)) is :stands
  })
}

test "a gauge that's repaired on the day it failed can retest a valve that day" with scenarios {
  play(() => {
    office = after_september()
    _ = office.check(office.g, "09-01")
    expect office.record(office.a, office.g, "08-31", 6.0) fails e and e.message == retest_first
    expect office.verdict(office.record(office.a, office.g, "09-01", 6.0)) is :stands
    expect office.retest_list().is_empty()
  })
}

test "another gauge's late pass waits just if that gauge's own failure reexamines it"
    with scenarios {
  play(() => {
    (office, bo) = (after_september(), joined("bo"))
    _ = (office.check(office.h, "08-01"), office.check(office.h, "09-20", error: 0.1))
    expect office.record(office.a, office.h, "08-01", 6.0, by: bo) fails e
      and e.message == retest_first
    expect office.verdict(office.record(office.a, office.h, "07-31", 6.0, by: bo)) is :passed
  })
}

test "the form says that a late pass has to wait, and then takes the retest"
    with scenarios, test_tabs {
  play(() => {
    office = after_september()
    tab = joined("bo").open_tab("/valves/{office.a}/record")
    tab.type("Reading (psi)", "6.00")
    tab.type("Gauge", "G (Failed, don't use)")
    tab.type("Date of the test", "2026-08-31")
    tab.click("Record test")
    expect tab.has_text(css("form"), retest_first)
    tab.type("Gauge", "H")
    tab.type("Date of the test", "2026-10-01")
    tab.click("Record test")
    expect tab.is_visible("Pass") and office.retest_list().is_empty()
  })
}

// ## Withdrawn failures

const record_again = "The office can withdraw the test, so that it can be recorded again."

fn withdraw_failure(office: Office) {
  office.olga.send(Server.checks.withdraw(september_failure, "Mistyped"))
}

test "withdrawing a failure restores its passes, and keeps them locked" with scenarios {
  play(() => {
    office = after_september()
    withdraw_failure(office)
    expect office.status(office.a) is :in_date
    for call in [correcting(july_pass, 5.2, 6.0), withdrawing(july_pass)] {
      expect office.ann.send(call) fails e
        and e.message.contains(record_again)
        and not e.message.contains("fail")
    }

    office.ann.send(correcting(july_pass, 5.2, 5.05))
    office.ann.send(correcting(office.record(office.b, office.g, "08-01", 5.2), 5.2, 5.5))
    _ = office.check(office.g, "09-01", error: 0.4)
    expect office.retest_list() == ["A"]
  })
}

test "a correction says how to get past a withdrawn failure's lock, and that works"
    with scenarios, test_tabs {
  play(() => {
    office = after_september()
    withdraw_failure(office)
    tab = office.ann.open_tab("/tests/{july_pass}")
    expect not tab.is_visible("Withdraw")
    tab.click("Correct the readings")
    expect tab.has_text(css("form"), record_again) and not tab.screen().contains("fail")

    each(office.olga, signed_in("admin")).send(withdrawing(july_pass))
    expect office.verdict(office.record(office.a, office.g, "07-01", 6.0)) is :passed
  })
}

test "the office is told that a failure's tests stay locked, before withdrawing it"
    with scenarios, test_tabs {
  play(() => {
    office = after_september()
    number = each(september_failure, office.check(office.h, "09-01"))
    tab = office.olga.open_tab("/checks/{number}")
    tab.click("Withdraw")
    expect tab.has_text(css("form"), "stay locked") == (number == september_failure)
  })
}

test "a failure that's entered again is the reason for the lock" with scenarios {
  play(() => {
    office = after_september()
    withdraw_failure(office)
    _ = office.check(office.g, "09-01", error: 0.4)
    expect office.ann.send(correcting(july_pass, 5.2, 6.0)) fails e
      and e.message
        == "Its gauge has failed, so its readings can only be lowered, and no blank can be filled."
  })
}

test "a withdrawn failure locks just what was recorded before, whatever the server's clock does"
    with scenarios {
  play(() => {
    (office, admin, step) = (after_september(), signed_in("admin"), each(0s, -30s, -1h))
    earlier = office.record(office.b, office.g, "08-01", 5.2, by: admin)
    move_clock(step)
    withdraw_failure(office)
    move_clock(step)
    later = office.record(office.b, office.g, "08-01", 5.2, by: admin)
    kill()
    start([])
    expect admin.send(correcting(earlier, 5.2, 6.0)) fails e and e.message.contains(record_again)
    admin.send(correcting(later, 5.2, 6.0))
  })
}

// ## Failing readings

test "a gauge that's out of use can fail a valve, but not pass it" with scenarios, test_tabs {
  play(() => {
    office = after_september()
    _ = office.record(office.b, office.h, "07-01", 6.0)
    tab = office.ann.open_tab("/valves/{office.b}/record")
    tab.type("Reading (psi)", "5.00")
    tab.type("Gauge", "G (Failed, don't use)")
    tab.type("Date of the test", each("2026-09-02", "2026-09-01"))
    tab.click("Record test")
    expect tab.has_text(css("form"), "That gauge had failed its check by then.")
    tab.type("Reading (psi)", "4.99")
    tab.click("Record test")
    expect tab.is_visible("Fail") and tab.is_visible("4.99 psi")
    expect office.status(office.b) is :failed and office.retest_list() == ["A"]
    tab.visit("/gauges/{office.g}")
    expect tab.is_visible("Failed, don't use")

    number = office.ann.send(Server.valve_tests.of_valve(office.b))[0].number
    for call in [correcting(number, 4.99, 6.0), withdrawing(number)] {
      expect office.ann.send(call) fails e and e.message.starts_with("Its gauge has failed")
    }

    office.olga.send(Server.gauges.set_retired(office.g, true))
    expect office.record(office.b, office.g, "09-02", 4.99) fails e
      and e.message == "The office has retired that gauge."
  })
}

test "a failing reading is one below its own valve's minimum, and a retired valve takes none"
    with scenarios {
  play(() => {
    office = after_september()
    (low, high) = (add_valve(office.olga, "Low", 1.0), add_valve(office.olga, "High", 5.0))
    expect office.record(low, office.g, "09-02", 1.2) fails e and e.message.contains("had failed")
    expect office.verdict(office.record(high, office.g, "09-02", 4.99)) is :failed
    office.olga.send(Server.valves.set_retired(high, true))
    expect office.record(high, office.g, "09-02", 1.2) fails e
      and e.message == "The office has retired this valve."
  })
}
