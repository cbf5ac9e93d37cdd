import test_tabs { BrowserTab, css }
import server/scenarios { becomes_true }
import ./checks
import ./gauges
import ./main { play }
import ./valve_tests
import ./valves
import ./testing/histories { busy_office }
import ./testing/office { Office, after_july, open_office }
import ./testing/requests { add_valve, correcting }
import ./testing/screens { cells, warns_of_good_check }

fn valves_in(tab: BrowserTab, section: Str) -> List<Text> {
  tab.texts(css("{section} tbody td:nth-child(2) small"))
}

test "a failure lists which results stand and which valves need retesting"
    with scenarios, test_tabs {
  play(() => {
    office = busy_office()
    tab = office.ann.open_tab("/checks/{office.check(office.g, "09-19", error: 0.3)}")
    expect tab.has_text(css(".lead"), "since its last good check on an earlier day, Aug 10, 2026.")
    expect tab.texts(css(".stats dd")) == ["5", "2", "3", "2"]
    expect valves_in(tab, "#to-retest") == ["B", "A"]
    expect valves_in(tab, "#standing") == ["C", "D"]
    expect cells(tab, 6, within: "#standing") == ["Pass stands", "Fail"]
    expect cells(tab, 1, within: "#closed") == ["Aug 12, 2026"]

    tab.click("Aug 22, 2026")
    expect tab.has_text(
      css(".outcome"),
      "The margin of 0.30 psi isn't more than the error of 0.30 psi.",
    )
  })
}

test "the chart puts each test at its date, and a close pass in the band"
    with scenarios, test_tabs {
  play(() => {
    office = busy_office()
    tab = office.ann.open_tab("/checks/{office.check(office.g, "09-19", error: 0.5)}")
    expect tab.attribute(css(".margin-chart rect"), "y") == "60%"
    expect tab.attribute(css(".margin-chart rect"), "height") == "20%"

    // The dots are for C, B and A's later test, then D, and then A's earlier test.
    dots = [1, 2, 3, 4, 5].map(n => css(".margin-chart circle:nth-of-type({n})"))
    expect dots.map(dot => tab.attribute(dot, "cx") else "") == ["26%", "50%", "98%", "74%", "2%"]
    expect dots.map(dot => tab.attribute(dot, "cy") else "")
      == ["67.6%", "68%", "80%", "100%", "76%"]
  })
}

test "an open review follows a repair, a retest and a worse failure" with scenarios, test_tabs {
  play(() => {
    office = busy_office()
    tab = office.olga.open_tab("/checks/{office.check(office.g, "09-19", error: 0.3)}")
    _ = (
      office.check(office.g, "09-24"),
      office.record(office.a, office.g, "09-25", 5.0),
      office.check(office.g, "09-27"),
    )
    expect becomes_true(15s, () => valves_in(tab, "#to-retest") == ["B"])
    expect tab.has_text(css(".lead"), "until it passed on Sep 24, 2026.")

    _ = office.check(office.g, "09-21", error: 0.4)
    expect becomes_true(15s, () => valves_in(tab, "#to-retest") == ["C", "B"])
    expect tab.has_text(css(".alert"), "Another check found this gauge off by 0.40 psi")
  })
}

test "withdrawing a failure restores the passes that it recalled" with scenarios {
  play(() => {
    office = busy_office()
    failure = office.check(office.g, "09-19", error: 0.3)
    expect office.status(office.a) is :retest
    office.olga.send(Server.checks.withdraw(failure, "Wrong gauge"))
    expect office.status(office.a) is :in_date
    expect office.ann.send(Server.reviews.of_check(failure)) is none
  })
}

test "a retired valve's recalled pass is only to retest once it's back in service"
    with scenarios, test_tabs {
  play(() => {
    office = after_july()
    office.olga.send(Server.gauges.set_retired(office.g, true))
    office.olga.send(Server.valves.set_retired(office.a, true))
    tab = office.olga.open_tab("/checks/{office.fail_g()}")
    expect office.retest_list().is_empty() and valves_in(tab, "main") == ["A"]
    expect valves_in(tab, "#closed") == ["A"]
      and tab.has_text(css("#closed"), "Other recalled passes")

    office.olga.send(Server.valves.set_retired(office.a, false))
    tab.reload()
    expect office.retest_list() == ["A"] and valves_in(tab, "main") == ["A"]
    expect valves_in(tab, "#to-retest") == ["A"]
      and tab.has_text(css("#to-retest"), "Valves to retest")
  })
}

// ## A good check and a failure on one day

// G had a good check on August 10. D was tested the day before, and A, B and C on August 20.
fn august_office() -> Office {
  office = open_office()
  _ = office.check(office.g, "08-10")
  _ = office.record(add_valve(office.olga, "D"), office.g, "08-09", 5.1)
  _ = office.record(office.a, office.g, "08-20", 5.1)
  _ = office.record(office.b, office.g, "08-20", 5.3)
  _ = office.record(office.c, office.g, "08-20", 5.31)
  office
}

// Has Olga fill in a failure of 0.3 psi for September 19, without saving it.
fn type_september_failure(office: Office) -> BrowserTab {
  tab = office.olga.open_tab("/gauges/{office.g}")
  tab.click("Record a check")
  tab.click("Failed")
  tab.type("Date of the check", "2026-09-19")
  tab.type("Error found (psi)", "0.3")
  tab
}

test "a failure that's entered again with a larger error still reaches past that day's good check"
    with scenarios, test_tabs {
  play(() => {
    office = august_office()
    mistyped = office.check(office.g, "09-19", error: 0.2)
    _ = office.check(office.g, "09-19")
    expect office.retest_list() == ["A"]

    office.olga.send(Server.checks.withdraw(mistyped, "It says 0.30"))
    tab = type_september_failure(office)
    expect becomes_true(
      5s,
      () => tab.is_visible("This reexamines 3 tests, and leaves 2 valves to retest."),
    )

    expect warns_of_good_check(tab)
    tab.click("Record check")
    expect office.retest_list() == ["A", "B"]
    expect valves_in(tab, "#to-retest") == ["A", "B"] and valves_in(tab, "#standing") == ["C"]
    expect cells(tab, 6, within: "#standing") == ["Pass stands"]
    expect tab.texts(css(".stats dd")) == ["3", "1", "2", "2"]
    expect tab.has_text(css(".lead"), "Aug 10, 2026.")
  })
}

test "a good check that's entered before that day's failure clears neither valves nor the gauge"
    with scenarios {
  play(() => {
    office = august_office()
    _ = office.check(office.g, "09-19")
    _ = office.check(office.g, "09-19", error: 0.3)
    expect office.retest_list() == ["A", "B"]
    expect office.ann.send(Server.gauges.one(office.g)).condition.label == "Failed, don't use"
    expect office.record(office.a, office.g, "09-20", 5.1) fails e
      and e.message.contains("had failed its check")
    test_of_a = office.ann.send(Server.valve_tests.of_valve(office.a))[0]
    expect office.ann.send(correcting(test_of_a.number, 5.1, 6.0)) fails e
      and e.message.contains("can only be lowered")

    // Recording the good check again clears the gauge, and still no valve.
    _ = office.check(office.g, "09-19")
    expect office.ann.send(Server.gauges.one(office.g)).condition.label == "Accurate"
    expect office.retest_list() == ["A", "B"]
    expect office.verdict(office.record(office.a, office.g, "09-20", 5.1)) is :passed
    expect office.retest_list() == ["B"]
  })
}

test "the check that's entered last decides whether later days' tests are in doubt" with scenarios {
  play(() => {
    office = august_office()
    _ = office.check(office.g, "09-19")
    _ = office.record(add_valve(office.olga, "E"), office.g, "09-22", 5.1)
    _ = office.check(office.g, "09-19", error: 0.3)
    expect office.retest_list() == ["A", "B", "E"]
    _ = office.check(office.g, "09-19")
    expect office.retest_list() == ["A", "B"]
  })
}

test "a good check on the day before a failure clears the earlier tests" with scenarios, test_tabs {
  play(() => {
    office = august_office()
    _ = office.check(office.g, "09-18")
    tab = type_september_failure(office)
    expect becomes_true(
      5s,
      () => tab.is_visible("This reexamines 0 tests, and leaves 0 valves to retest."),
    )

    expect not warns_of_good_check(tab)
    tab.click("Record check")
    expect tab.texts(css(".stats dd")) == ["0", "0", "0", "0"] and office.retest_list() == []
    expect tab.has_text(css(".lead"), "Sep 18, 2026.")
  })
}

test "with no good check on an earlier day, a failure reaches back to the first test"
    with scenarios, test_tabs {
  play(() => {
    office = august_office()
    august_check = office.olga.send(Server.checks.of_gauge(office.g))[0]
    office.olga.send(Server.checks.withdraw(august_check.number, "Wrong gauge"))
    _ = office.check(office.g, "09-19")
    tab = office.olga.open_tab("/checks/{office.check(office.g, "09-19", error: 0.3)}")
    expect office.retest_list() == ["D", "A", "B"]
    expect tab.texts(css(".stats dd")) == ["4", "1", "3", "3"]
    expect tab.has_text(css(".lead"), "this reexamines its tests from the first.")
  })
}
