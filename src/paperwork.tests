// Recording a pass that's dated before a failure, while its valve is recalled or failed.
import test_tabs { css }
import server/scenarios
import ../share/pressure { Pressure }
import ../share/readings { usual_parts }
import ./main { play }
import ./valve_tests
import ./testing/office { after_june, after_september, july_pass }
import ./testing/requests { correcting }
import ./testing/users { joined, signed_in }

const retest_first =
  "This valve needs a retest with a sound gauge. This paperwork can be entered afterwards."

test "nobody's paperwork with the failed gauge takes a valve off the list" with scenarios {
  play(() => {
    office = after_september()
    (on, reading): (Str, Pressure) = (each("07-01", "08-31"), each(6.0, 5.0))
    for by in [copy office.ann, joined("bo"), signed_in("admin")] {
      expect office.record(office.a, office.g, on, reading, by: by) fails e
        and e.message == retest_first
    }

    expect office.retest_list() == ["A"]
    expect office.olga.send(Server.valve_tests.of_valve(office.a)).size == 1
  })
}

test "paperwork is saved if it isn't the latest, or its valve isn't recalled or failed"
    with scenarios {
  play(() => {
    (office, bo) = (after_september(), joined("bo"))
    _ = office.record(office.a, office.g, "06-15", 6.0, by: bo)
    expect office.verdict(office.record(office.b, office.g, "08-31", 6.0, by: bo)) is :stands
    expect office.status(office.b) is :in_date and office.retest_list() == ["A"]
  })
}

test "lowering a recalled pass to a failure doesn't let paperwork in" with scenarios {
  play(() => {
    office = after_september()
    office.ann.send(correcting(july_pass, 5.2, 4.99))
    expect office.record(office.a, office.g, "08-31", 6.0) fails e and e.message == retest_first
  })
}

test "a failed valve takes a pass's paperwork only once it has been retested" with scenarios {
  play(() => {
    (office, bo) = (after_september(), joined("bo"))
    _ = office.record(office.a, office.g, "08-01", 4.5, by: bo)
    expect office.status(office.a) is :failed
    expect office.record(office.a, office.g, "08-02", 6.0, by: bo) fails e
      and e.message == retest_first
    _ = office.record(office.a, office.h, "09-02", 5.2, by: bo)
    expect office.status(office.a) is :in_date
    expect office.verdict(office.record(office.a, office.g, "08-02", 6.0, by: bo)) is :stands
  })
}

test "a gauge that's repaired on the day it failed can retest a valve that day" with scenarios {
  play(() => {
    office = after_september()
    _ = office.check(office.g, "09-01")
    expect office.record(office.a, office.g, "08-31", 6.0) fails e and e.message == retest_first
    expect office.verdict(office.record(office.a, office.g, "09-01", 6.0)) is :stands
    expect office.retest_list().is_empty()
  })
}

test "another gauge's paperwork waits just if that gauge's own failure reexamines it"
    with scenarios {
  play(() => {
    (office, bo) = (after_september(), joined("bo"))
    _ = (office.check(office.h, "08-01"), office.check(office.h, "09-20", error: 0.1))
    expect office.record(office.a, office.h, "08-01", 6.0, by: bo) fails e
      and e.message == retest_first
    expect office.verdict(office.record(office.a, office.h, "07-31", 6.0, by: bo)) is :passed
  })
}

test "the form says that paperwork has to wait, and then takes the retest"
    with scenarios, test_tabs {
  play(() => {
    office = after_september()
    tab = joined("bo").open_tab("/valves/{office.a}/record")
    tab.type("Reading (psi)", "6.00")
    tab.type("Gauge", "G (Failed, don't use)")
    tab.type("Date of the test", "2026-08-31")
    tab.click("Record test")
    expect tab.has_text(css("form"), retest_first)
    tab.type("Gauge", "H")
    tab.type("Date of the test", "2026-10-01")
    tab.click("Record test")
    expect tab.is_visible("Pass") and office.retest_list().is_empty()
  })
}

test "paperwork waits just if every one of its parts passed" with scenarios {
  play(() => {
    office = after_june(usual_parts)
    _ = (office.record_parts(office.a, office.g, "07-01", [5.3, 2.0, 3.0]), office.fail_g())
    expect office.record_parts(office.a, office.g, "08-01", [9.0, 3.0, 4.0]) fails e
      and e.message == retest_first
    _ = office.record_parts(office.a, office.g, "08-01", [9.0, 3.0, 1.99])
    expect office.status(office.a) is :failed
  })
}
