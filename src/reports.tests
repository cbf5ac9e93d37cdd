import test_tabs { css }
import server/scenarios
import ../share/readings { Part }
import ./main { play }
import ./reviews
import ./testing/office { open_office }
import ./testing/requests { recording }
import ./testing/samples { date }
import ./testing/screens { cells }

test "a valve lists its own tests by their dates, and each keeps its minimum"
    with scenarios, test_tabs {
  play(() => {
    office = open_office()
    _ = (
      office.record(office.a, office.g, "08-20", 5.0),
      office.record(office.a, office.g, "08-10", 4.5),
      office.record(office.b, office.g, "08-30", 12.0),
    )
    office.set_parts(office.a, [Part { name: "Reading", minimum: 6.0 }])
    _ = office.record(office.a, office.g, "08-20", 5.5)

    tab = office.olga.open_tab("/valves/{office.a}")
    expect cells(tab, 1) == ["Aug 20, 2026", "Aug 20, 2026", "Aug 10, 2026"]
    expect cells(tab, 5) == ["−0.50", "+0.00", "−0.50"]
      and cells(tab, 6) == ["Fail", "Pass", "Fail"]
  })
}

test "an old pass's report says so if the valve has failed since" with scenarios, test_tabs {
  play(() => {
    office = open_office()
    (failure, old_pass) = (
      office.record(office.a, office.g, "08-30", 4.0),
      office.record(office.a, office.g, "08-10", 6.0),
    )
    tab = office.olga.open_tab("/tests/{old_pass}")
    expect tab.texts(css(".replaced"))
      == ["This report has been replaced by the valve's test on Aug 30, 2026: Fail."]
    tab.click("the valve's test on Aug 30, 2026")
    expect tab.address() == "/tests/{failure}" and tab.count(css(".replaced")) == 0
  })
}

test "a report has its gauge's last good check before the test, and not since" with scenarios {
  play(() => {
    office = open_office()
    for on in ["08-05", "08-10", "08-30"] { _ = office.check(office.g, on) }
    later = office.record(office.a, office.g, "08-20", 6.0)
    earlier = office.record(office.a, office.g, "08-04", 6.0)
    expect office.report(later).gauge_checked_on == date("08-10")
    expect office.report(earlier).gauge_checked_on is none
  })
}

test "a recalled pass's report doesn't give the repair as its gauge's last good check"
    with scenarios {
  play(() => {
    office = open_office()
    _ = office.check(office.g, "08-10")
    number = office.record(office.a, office.g, "09-19", 5.1)
    failure = office.check(office.g, each("09-19", "09-09"), error: 0.3)
    _ = office.check(office.g, "09-19")
    expect office.verdict(number) is :recalled
    expect office.ann.send(Server.reviews.of_check(failure))?.since == date("08-10")
    expect office.report(number).gauge_checked_on == date("08-10")
  })
}

test "a report has its note, names no failure as the gauge's check, and is replaced on its own day"
    with scenarios {
  play(() => {
    office = open_office()
    with_note = recording(office.a, office.g, "08-20", 6.0, note: "Seat cleaned")
    (first, second) = (office.ann.send(with_note), office.record(office.a, office.g, "08-20", 4.0))
    _ = (office.check(office.g, "08-10"), office.check(office.g, "08-15", error: 0.2))
    shown = office.report(first)
    expect shown.note == "Seat cleaned" and shown.gauge_checked_on == date("08-10")
    expect shown.later_test?.number == second
    expect office.report(second).later_test is none
  })
}
