// Valves that are tested in several places. In each scene, they have a reduced pressure valve's
// usual parts.
import calls { Seen }
import tasks
import test_tabs { BrowserTab, css }
import server/scenarios { becomes_true, wait }
import ../share/readings { Part, Parts, usual_parts }
import ./checks
import ./corrections
import ./entries { NewReading }
import ./main { play }
import ./reviews
import ./valve_tests { NewTest }
import ./valves
import ./testing/office { Office, after_june }
import ./testing/requests { named }
import ./testing/samples { date }
import ./testing/screens { cells, expect_to_fit }
import ./testing/users { joined }

// These are the records' numbers.
const test_of_a = 3
const test_of_b = 4
const test_of_c = 5
const failure_of_g = 6

fn three_passes() -> Office {
  office = after_june(usual_parts)
  expect office.record_parts(office.a, office.g, "07-01", [5.3, 2.0, 3.0]) == test_of_a
  expect office.record_parts(office.b, office.g, "07-01", [5.31, 1.31, 2.31]) == test_of_b
  expect office.record_parts(office.c, office.g, "07-01", [8.0, 1.2, 2.1]) == test_of_c
  office
}

fn after_the_failure() -> Office {
  office = three_passes()
  expect office.fail_g() == failure_of_g
  office
}

// A test's result, its margin and the part with its closest reading.
fn summary(office: Office, number: Int) -> Text {
  test = office.report(number).test
  "{test.verdict.label} {test.margin} {test.part}"
}

// ## Results

test "a test passes only if every reading meets its minimum" with scenarios {
  play(() => {
    office = after_june(usual_parts)
    expect summary(office, office.record_parts(office.a, office.g, "07-01", [5.0, 1.0, 2.0]))
      == "Pass 0.00 Check 1"
    expect summary(office, office.record_parts(office.b, office.g, "07-01", [9.0, 0.99, 4.0]))
      == "Fail -0.01 Check 2"
  })
}

test "a failure recalls a pass by its closest reading, and counts tests and valves" with scenarios {
  play(() => {
    office = three_passes()
    impact = office.olga.send(Server.reviews.preview(office.g, date("09-01"), 0.3))
    expect impact.tests == 3 and impact.valves_to_retest == 2
    _ = office.fail_g()
    expect summary(office, test_of_b) == "Pass stands 0.31 Check 1"
    expect office.retest_list() == ["A", "C"]
  })
}

test "a gauge that's out of use goes by the whole test" with scenarios {
  play(() => {
    office = after_the_failure()
    expect office.record_parts(office.b, office.g, "09-02", [9.0, 3.0, 4.0]) fails e
      and e.message.contains("had failed its check")

    number = office.record_parts(office.b, office.g, "09-02", [9.0, 0.5, none])
    expect office.status(office.b) is :failed
    expect office.ann.send(office.correcting_parts(number, [9.0, 0.5, each(4.0, 0.0)])) fails e
      and e.message.contains("no blank can be filled")
  })
}

// ## Corrections

test "no reading of a locked test can be raised, even while another is lowered" with scenarios {
  play(() => {
    office = after_the_failure()
    raising = office.correcting_parts(test_of_a, [each(5.3, 5.2), 2.5, 3.0])
    expect office.ann.send(raising) fails e and e.message.contains("can only be lowered")
    expect joined("bo").send(office.correcting_parts(test_of_a, [5.2, 1.9, 2.9])) fails e
      and e.kind is :forbidden
    expect office.pressures(test_of_a) == [some(5.3), some(2.0), some(3.0)]
    expect office.report(test_of_a).corrections.is_empty()

    office.ann.send(office.correcting_parts(test_of_b, [5.31, 1.31, 2.3]))
    expect office.retest_list() == ["A", "B", "C"]
    office.olga.send(Server.checks.withdraw(failure_of_g, "Wrong gauge"))
    expect office.retest_list().is_empty()
    expect office.ann.send(raising) fails e and e.message.contains("can only be lowered")
  })
}

test "only a failed test has blanks, and one correction fills them" with scenarios, test_tabs {
  play(() => {
    office = after_june(usual_parts)
    expect office.record_parts(office.a, office.h, "07-01", [6.0, none, 3.0]) fails e
      and e.message.starts_with("Enter a reading for Check 2.")
    expect office.record_parts(office.a, office.h, "07-01", [none, none, none]) fails e
      and e.message.starts_with("Enter a reading for Check 1, Check 2, Relief valve.")
    number = office.record_parts(office.a, office.h, "07-01", [4.0, none, none])
    expect office.status(office.a) is :failed

    tab = office.ann.open_tab("/tests/{number}")
    tab.click("Correct the readings")
    tab.type("Check 1 (psi)", "6.00")
    tab.type("Reason", "Wrong line of my notes")
    tab.click("Save correction")
    expect tab.has_text(css("form"), "Enter a reading for Check 2, Relief valve.")
    tab.type("Check 2 (psi)", "1.50")
    tab.type("Relief valve (psi)", "2.50")
    tab.click("Save correction")
    expect office.status(office.a) is :in_date and summary(office, number) == "Pass 0.50 Check 2"

    // This is refused even though the test would then have a failing reading.
    expect office.ann.send(office.correcting_parts(number, [each(6.0, 4.0), 1.5, none])) fails e
      and e.message == "A correction can't blank a reading."
    tab.click("Correct the readings")
    tab.type("Relief valve (psi)", "2.60")
    tab.type("Reason", "A slip")
    tab.click("Save correction")
    expect tab.texts(css(".corrections span")) == [
      "Check 1: 4.00 psi → 6.00 psi",
      "Check 2: Not taken → 1.50 psi",
      "Relief valve: Not taken → 2.50 psi",
      "Check 1: 6.00 psi, unchanged",
      "Check 2: 1.50 psi, unchanged",
      "Relief valve: 2.50 psi → 2.60 psi",
    ]
  })
}

test "a correction doesn't undo another to a reading that isn't the closest" with scenarios {
  play(() => {
    office = three_passes()
    behind = office.correcting_parts(test_of_a, [5.4, 2.0, 3.0])
    office.ann.send(office.correcting_parts(test_of_a, [5.3, 2.0, 2.9]))
    expect office.ann.send(behind) fails e and e.code == "changed_elsewhere"
  })
}

// ## Changing parts

const bypass = Part { name: "Bypass", minimum: 1.0 }

fn with_bypass() -> Parts { [usual_parts[1], usual_parts[0], usual_parts[2], bypass] }

// Has Ann fill in A's form, with H for today, without saving it.
fn type_test(office: Office) -> BrowserTab {
  tab = office.ann.open_tab("/valves/{office.a}/record")
  tab.type("Check 1 (psi)", "6.00")
  tab.type("Check 2 (psi)", "1.50")
  tab.type("Relief valve (psi)", "2.50")
  tab.type("Gauge", "H")
  tab
}

fn saved_readings(office: Office, number: Int) -> List<Text> {
  office.report(number).readings.map(it => "{it.part.name} {it.psi else 0} of {it.part.minimum}")
}

test "what was typed stays with its part when the office changes the parts"
    with scenarios, test_tabs {
  play(() => {
    office = after_june(usual_parts)
    tab = type_test(office)
    expect tab.texts(css(".hint"))
      == ["1.00", "0.50", "0.50"].map(it => "Passes, with a margin of {it} psi.")
    office.set_parts(office.a, with_bypass())

    // She may save before her page has heard of the change, or after it has, or reload first.
    step = each(0..3)
    if step == 1 { wait(5s) }
    if step == 2 { tab.reload() }
    tab.click("Record test")
    expect tab.has_text(css("form"), "Enter a reading for Bypass.")
    expect becomes_true(15s, () => tab.is_visible("Bypass (psi)"))
    tab.type("Bypass (psi)", "1.40")
    tab.click("Record test")
    expect summary(office, 3) == "Pass 0.40 Bypass"
    expect saved_readings(office, 3) == [
      "Check 2 1.50 of 1.00",
      "Check 1 6.00 of 5.00",
      "Relief valve 2.50 of 2.00",
      "Bypass 1.40 of 1.00",
    ]
  })
}

test "a reading waits for its own part, and isn't given to one that takes its place"
    with scenarios, test_tabs {
  play(() => {
    office = after_june(usual_parts)
    tab = type_test(office)
    office.set_parts(office.a, [bypass, Part { name: " CHECK 2", minimum: 1.6 }, usual_parts[2]])
    expect becomes_true(
      15s,
      () => tab.is_visible(
        "The office has removed Check 1, so its reading of 6.00 won't be saved."
      ),
    )
    expect tab.value("Bypass (psi)") == "" and tab.value("CHECK 2 (psi)") == "1.50"
    expect tab.is_visible("Fails, 0.10 psi below the minimum.")

    is_put_back = each(false, true)
    if is_put_back {
      office.set_parts(office.a, usual_parts)
      expect becomes_true(15s, () => tab.is_visible("Check 1 (psi)"))
    }

    tab.click("Record test")
    expect office.pressures(3) == [if is_put_back { some(6.0) } else { none }, some(1.5), some(2.5)]
  })
}

test "an unreadable reading stops the form, and isn't taken for a blank" with scenarios, test_tabs {
  play(() => {
    office = after_june(usual_parts)
    (tab, slip) = (type_test(office), each("6.0x", "600"))
    tab.type("Check 1 (psi)", slip)
    office.set_parts(office.a, with_bypass())
    expect becomes_true(15s, () => tab.is_visible("Bypass (psi)"))
    tab.type("Bypass (psi)", "0.5")
    expect tab.value("Check 1 (psi)") == slip
      and tab.is_visible("This part passes at 5.00 psi or more.")
    tab.click("Record test")
    expect tab.count(css(".field-error")) == 1 and office.status(office.a) is :untested
  })
}

test "a test that's sent with a part that has gone, or with one twice, is refused" with scenarios {
  play(() => {
    office = after_june(usual_parts)
    office.set_parts(office.a, [usual_parts[1], usual_parts[2]])
    expect office.record_parts(office.a, office.h, "07-01", [4.0, 1.5, 2.5]) fails e
      and e.message.starts_with("The office has changed this valve's parts.")

    twice = named([6.0, 1.5, 2.5]) + [NewReading { part: "check 1", psi: 4.0 }]
    expect office.ann.send(
      Server.valve_tests.record(office.b, NewTest { gauge_id: office.h, day: date("07-01") }, twice)
    ) fails e and e.kind is :invalid
  })
}

test "tests that are sent just as the parts change keep each reading with its part" with scenarios {
  play(() => {
    office = after_june(usual_parts)
    change = office.setting_parts(office.a, with_bypass())
    entry = NewTest { gauge_id: office.h, day: date("07-01") }
    call = Server.valve_tests.record(office.a, entry, named([6.0, 0.5, 2.5]))
    replies = tasks.map_index(5, i => if i == 2 {
      office.olga.post_call(change)
    } else {
      office.ann.post_call(call)
    })

    expect replies.all(it => it.status() == 200)
    for number in 3..7 {
      expect saved_readings(office, number)[..3].sorted()
        == ["Check 1 6.00 of 5.00", "Check 2 0.50 of 1.00", "Relief valve 2.50 of 2.00"]
    }
  })
}

test "changing a valve's parts changes no saved test, and only the office may" with scenarios {
  play(() => {
    office = after_the_failure()
    removal = office.setting_parts(office.a, [usual_parts[1], usual_parts[2]])
    expect office.ann.send(removal) fails e and e.kind is :forbidden
    _ = office.olga.send(removal)
    office.set_parts(office.c, [Part { name: "Relief valve", minimum: 0.0 }])
    expect office.retest_list() == ["A", "C"]
    expect saved_readings(office, test_of_a)
      == ["Check 1 5.30 of 5.00", "Check 2 2.00 of 1.00", "Relief valve 3.00 of 2.00"]

    // A correction goes by the test's own parts.
    office.ann.send(office.correcting_parts(test_of_a, [4.9, 2.0, 3.0]))
    expect summary(office, test_of_a) == "Fail -0.10 Check 1"
  })
}

test "a valve's screen warns of each of today's parts that its pass doesn't vouch for"
    with scenarios, test_tabs {
  play(() => {
    office = after_the_failure()
    tab = office.ann.open_tab("/valves/{office.b}")
    expect tab.count(css(".gap")) == 0

    office.set_parts(office.b, [
      Part { name: "Check 1", minimum: 6.0 },
      usual_parts[1],
      usual_parts[2],
    ])
    tab.reload()
    expect tab.texts(css(".gap"))
      == ["Check 1 read 5.31 psi in the latest test, which is below today's minimum of 6.00 psi."]
    expect tab.is_visible("In date") and summary(office, test_of_b) == "Pass stands 0.31 Check 1"

    office.set_parts(office.b, [
      Part { name: " relief VALVE", minimum: 2.31 },
      bypass,
      Part { name: "Check 2", minimum: 1.32 },
    ])
    tab.reload()
    expect tab.texts(css(".gap")) == [
      "The latest test has no reading for Bypass.",
      "Check 2 read 1.31 psi in the latest test, which is below today's minimum of 1.32 psi.",
    ]
  })
}

test "a valve that's untested, failed or recalled has no warning about its parts" with scenarios {
  play(() => {
    office = after_june(usual_parts)
    _ = office.record_parts(office.a, office.g, "07-01", [5.3, 2.0, 3.0])
    _ = office.record_parts(office.b, office.h, "07-01", [9.0, 3.0, 4.0])
    _ = office.record_parts(office.b, office.h, "07-02", [4.0, none, none])
    _ = office.fail_g()
    for valve in [copy office.a, copy office.b, copy office.c] {
      office.set_parts(valve, with_bypass())
      expect office.ann.send(Server.valves.gaps(valve)).is_empty()
    }
  })
}

// ## What's shown

// The report's rows, each as its part, reading, minimum, margin and mark.
fn report_rows(office: Office, number: Int) -> List<Text> {
  tab = office.ann.open_tab("/tests/{number}")
  columns = [1, 2, 3, 4, 5].map(n => cells(tab, n, within: "#readings"))
  List.filled_by(
    columns[0].size,
    row => columns.map(it => it[row]).filter(it => it != "").join(", "),
  )
}

test "a report lists every part, and marks each that failed" with scenarios, test_tabs {
  play(() => {
    office = after_june(usual_parts)
    expect report_rows(office, office.record_parts(office.b, office.g, "07-01", [9.0, 0.99, 4.0]))
      == [
        "Check 1, 9.00 psi, 5.00 psi, +4.00 psi",
        "Check 2, 0.99 psi, 1.00 psi, −0.01 psi, Failed",
        "Relief valve, 4.00 psi, 2.00 psi, +2.00 psi",
      ]

    stopped = office.record_parts(office.a, office.g, "07-01", [5.0, 0.5, none])
    _ = office.fail_g()
    expect report_rows(office, stopped) == [
      "Check 1, 5.00 psi, 5.00 psi, +0.00 psi, Too close",
      "Check 2, 0.50 psi, 1.00 psi, −0.50 psi, Failed",
      "Relief valve, Not taken, 2.00 psi, —",
    ]
  })
}

test "a report marks each part that's too close for the error, whatever the parts are today"
    with scenarios, test_tabs {
  play(() => {
    office = after_the_failure()
    office.set_parts(office.a, [usual_parts[1], usual_parts[2]])
    expect report_rows(office, test_of_a) == [
      "Check 1, 5.30 psi, 5.00 psi, +0.30 psi, Too close",
      "Check 2, 2.00 psi, 1.00 psi, +1.00 psi",
      "Relief valve, 3.00 psi, 2.00 psi, +1.00 psi",
    ]
    expect report_rows(office, test_of_b).map(it => it.ends_with("+0.31 psi")) == [true, true, true]
    expect report_rows(office, test_of_c).map(it => it.ends_with("Too close"))
      == [false, true, true]

    office.olga.send(Server.corrections.withdraw(test_of_c, Seen.of(0), "Wrong valve"))
    expect report_rows(office, test_of_c).map(it => it.ends_with("Too close"))
      == [false, false, false]
  })
}

test "the tables, the chart and the retest list use the closest reading, and name its part"
    with scenarios, test_tabs {
  play(() => {
    office = after_the_failure()
    tab = office.ann.open_tab("/tests?sort=reading")
    expect tab.texts(css(".closest > *"))
      == ["2.10", "Relief valve", "5.30", "Check 1", "5.31", "Check 1"]
    tab.visit("/tests?sort=-margin")
    expect cells(tab, 6) == ["+0.31", "+0.30", "+0.10"]
    tab.visit("/tests/{test_of_c}")
    expect tab.texts(css(".stats :is(dt, dd)"))[..2]
      == ["Closest reading (Relief valve)", "2.10 psi"]

    tab.visit("/checks/{failure_of_g}")
    expect tab.texts(css(".stats dd")) == ["3", "1", "2", "2"]
    expect tab.name_of(css(".margin-chart circle:nth-of-type(2)"))
      == "Cafe C, Jul 1, 2026: +0.10 psi at Relief valve"
    tab.visit("/retests")
    expect tab.texts(css("tbody td:nth-child(5) div > span"))
      == ["Check 1: margin 0.30, error 0.30 psi", "Relief valve: margin 0.10, error 0.30 psi"]
  })
}

test "the spreadsheet has the closest reading, and ends with its part" with scenarios {
  play(() => {
    lines = after_the_failure().ann.get("/retests.csv").body.lines().map(line => Text(line))
    expect lines.size == 3 and lines[0].ends_with(",reading,minimum,gauge_error,part")
    expect lines[1].ends_with(",5.30,5.00,0.30,Check 1")
    expect lines[2].ends_with(",2.10,2.00,0.30,Relief valve")
  })
}

test "a part's name of 40 W's is shown whole, on a phone and on a desk" with scenarios, test_tabs {
  set_time_limit(2m)
  play(() => {
    (office, name) = (after_june(usual_parts), "W".repeat(40))
    office.set_parts(office.a, [usual_parts[0], Part { name, minimum: 1.0 }])
    tab = office.ann.open_tab("/valves/{office.a}/record")
    tab.resize(390, 800)
    tab.type("Check 1 (psi)", "6")
    tab.type("Gauge", "G")
    tab.click("Record test")
    expect tab.has_text(css(".form-error"), name)
    expect_to_fit(tab)

    tab.type("{name} (psi)", "1.2")
    tab.click("Record test")
    tab.click("Correct the readings")
    expect_to_fit(tab)
    tab.type("{name} (psi)", "1.1")
    tab.type("Reason", "A slip")
    tab.click("Save correction")

    office.set_parts(office.a, [Part { name, minimum: 2.0 }])
    tab.visit("/valves/{office.a}")
    expect tab.has_text(css(".gap"), name)
    expect_to_fit(tab)

    failure = office.check(office.g, "10-01", error: 0.3)
    for path in ["/tests/3", "/retests", "/", "/tests", "/valves/{office.a}", "/checks/{failure}"] {
      tab.visit(path)
      for width in [1280, 390] {
        tab.resize(width, 800)
        expect tab.has_text(css("main"), name) and not tab.overflows_horizontally(css("tbody td"))
      }

      expect_to_fit(tab)
    }
  })
}
