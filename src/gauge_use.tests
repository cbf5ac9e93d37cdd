import test_tabs { css }
import server/scenarios
import ./gauges
import ./main { play }
import ./valve_tests
import ./valves
import ./testing/office { after_september }
import ./testing/requests { add_valve, correcting, withdrawing }
import ./testing/samples { day, failed_on, good_on, withdrawn }

test "of one day's checks, the one that's entered last decides whether the gauge may be used" {
  (failure, repair) = (failed_on(20, 0.5, number: 2), good_on(20, number: 3))
  expect not had_failed("g", [repair, failure], day(each(19, 20, 21)))
  expect had_failed("g", [repair, Check { ..failure, number: 4 }], day(each(20, 9_000)))
  expect had_failed("g", [Check { ..repair, withdrawal: withdrawn }, failure], day(20))
  expect not had_failed("g", [], day(20)) and not had_failed("other", [failure], day(20))
}

// ## Scenes

test "a gauge that's out of use can fail a valve, but not pass it" with scenarios, test_tabs {
  play(() => {
    office = after_september()
    _ = office.record(office.b, office.h, "07-01", 6.0)
    tab = office.ann.open_tab("/valves/{office.b}/record")
    tab.type("Reading (psi)", "5.00")
    tab.type("Gauge", "G (Failed, don't use)")
    tab.type("Date of the test", each("2026-09-02", "2026-09-01"))
    tab.click("Record test")
    expect tab.has_text(css("form"), "That gauge had failed its check by then.")
    tab.type("Reading (psi)", "4.99")
    tab.click("Record test")
    expect tab.is_visible("Fail") and tab.is_visible("4.99 psi")
    expect office.status(office.b) is :failed and office.retest_list() == ["A"]
    tab.visit("/gauges/{office.g}")
    expect tab.is_visible("Failed, don't use")

    number = office.ann.send(Server.valve_tests.of_valve(office.b))[0].number
    for call in [correcting(number, 4.99, 6.0), withdrawing(number)] {
      expect office.ann.send(call) fails e and e.message.starts_with("Its gauge has failed")
    }

    office.olga.send(Server.gauges.set_retired(office.g, true))
    expect office.record(office.b, office.g, "09-02", 4.99) fails e
      and e.message == "The office has retired that gauge."
  })
}

test "a failing reading is one below its own valve's minimum, and a retired valve takes none"
    with scenarios {
  play(() => {
    office = after_september()
    (low, high) = (add_valve(office.olga, "Low", 1.0), add_valve(office.olga, "High", 5.0))
    expect office.record(low, office.g, "09-02", 1.2) fails e and e.message.contains("had failed")
    expect office.verdict(office.record(high, office.g, "09-02", 4.99)) is :failed
    office.olga.send(Server.valves.set_retired(high, true))
    expect office.record(high, office.g, "09-02", 1.2) fails e
      and e.message == "The office has retired this valve."
  })
}
