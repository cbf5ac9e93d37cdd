// Putting right the gauge on a test. Each scene starts from `one_test`, or from older data.
import tasks
import test_tabs { BrowserTab, css }
import extra/data_table { Query }
import server/scenarios { kill, start, wait }
import ../share/pressure { Pressure }
import ../share/readings { Part, usual_parts }
import ./checks
import ./gauges
import ./main { play, play_on_data, set_today }
import ./records { Reason }
import ./reviews
import ./test_log
import ./valves
import ./testing/office { Office, after_june }
import ./testing/requests { add_gauge, correcting_gauge, withdrawing }
import ./testing/samples { date }
import ./testing/screens { cells, expect_to_fit }
import ./testing/users { joined, signed_in }

const test_of_a = 4  // Its number follows the three checks'.

// The valves have the usual parts, and Ann tested A with G on July 1. H had a second good check on
// June 15, so that a report's date shows whose check it is.
fn one_test() -> Office {
  office = after_june(usual_parts)
  _ = office.check(office.h, "06-15")
  expect office.record_parts(office.a, office.g, "07-01", [5.2, 2.0, 3.0]) == test_of_a
  office
}

// Adds a third gauge, which also had a good check on June 1.
fn add_k(office: Office) -> Text {
  k = add_gauge(office.olga, "K")
  _ = office.check(k, "06-01")
  k
}

fn correct_check_1(office: Office, psi: Pressure, reason: Reason = "A slip") {
  office.ann.send(office.correcting_parts(test_of_a, [psi, 2.0, 3.0], reason))
}

fn logged(office: Office, filter: Str) -> List<Int> {
  office.olga.send(Server.test_log.page(Query { filter })).rows.map(it => it.number)
}

fn next_gauge(office: Office) -> Text {
  office.ann.open_tab("/valves/{office.b}/record").value("Gauge")
}

// The report's date, technician, gauge and last good check.
fn facts(tab: BrowserTab) -> List<Text> { tab.texts(css(".facts dd"))[..4] }

// The corrections' lines, without those of the readings that stayed as they were.
fn changes(tab: BrowserTab) -> List<Text> {
  tab.texts(css(".corrections :is(span, small)")).filter(it => not it.ends_with("unchanged"))
}

// ## What a correction does

test "a test keeps its number, date and readings, and becomes the new gauge's"
    with scenarios, test_tabs {
  play(() => {
    office = one_test()
    office.ann.send(correcting_gauge(test_of_a, office.h))
    tab = office.ann.open_tab("/tests/{test_of_a}")
    expect tab.is_visible("Record 4, entered on Oct 1, 2026")
    expect facts(tab) == ["Jul 1, 2026", "ann", "H", "Jun 15, 2026"]
    expect cells(tab, 2) == ["5.20 psi", "2.00 psi", "3.00 psi"]
    expect changes(tab) == ["Gauge: G → H", "Oct 1, 2026 · Borrowed Bo's gauge"]
    expect tab.is_visible("Good through Jul 1, 2027.") and office.status(office.a) is :in_date

    expect logged(office, "") == [test_of_a] and logged(office, "gauge:{office.h}") == [test_of_a]
    expect logged(office, "gauge:{office.g}").is_empty() and next_gauge(office) == office.h
  })
}

test "the new gauge's failure reexamines the test" with scenarios {
  play(() => {
    office = one_test()
    office.ann.send(correcting_gauge(test_of_a, office.h))
    impact = office.olga.send(Server.reviews.preview(office.h, date("09-01"), 0.3))
    expect impact.tests == 1 and impact.valves_to_retest == 1
    _ = office.check(office.h, "09-01", error: 0.3)
    expect office.retest_list() == ["A"]
    expect office.olga.get("/retests.csv").body.lines()[1].contains(",2026-07-01,H,5.20,")
  })
}

test "the old gauge's failure doesn't reexamine the test" with scenarios {
  play(() => {
    office = one_test()
    office.ann.send(correcting_gauge(test_of_a, office.h))
    expect office.olga.send(Server.reviews.preview(office.g, date("09-01"), 0.3)).tests == 0
    _ = office.fail_g()
    expect office.verdict(test_of_a) is :passed and office.status(office.a) is :in_date
  })
}

test "a report lists both kinds of correction in order, even after a restart"
    with scenarios, test_tabs {
  play(() => {
    office = one_test()
    correct_check_1(office, 5.4, reason: "First")
    office.ann.send(correcting_gauge(test_of_a, office.h, reason: "Second"))
    correct_check_1(office, 5.5, reason: "Third")
    office.ann.send(correcting_gauge(test_of_a, office.g, seen: 1, reason: "Fourth"))
    if each(false, true) {
      kill()
      start([])
    }

    tab = office.ann.open_tab("/tests/{test_of_a}")
    expect facts(tab)[2] == "G"
    expect changes(tab) == [
      "Check 1: 5.20 psi → 5.40 psi",
      "Oct 1, 2026 · First",
      "Gauge: G → H",
      "Oct 1, 2026 · Second",
      "Check 1: 5.40 psi → 5.50 psi",
      "Oct 1, 2026 · Third",
      "Gauge: H → G",
      "Oct 1, 2026 · Fourth",
    ]
  })
}

test "an earlier test keeps its parts, its blanks and its place" with scenarios, test_tabs {
  play(() => {
    office = one_test()
    first = office.record_parts(office.b, office.g, "07-01", [4.0, none, none])
    second = office.record_parts(office.b, office.g, "07-01", [6.0, 1.5, 2.5])
    office.set_parts(office.b, usual_parts + [Part { name: "Bypass", minimum: 1.0 }])
    office.ann.send(correcting_gauge(first, office.h))

    tab = office.ann.open_tab("/tests/{first}")
    expect tab.texts(css(".outcome strong")) == ["Fail"] and facts(tab)[2] == "H"
    expect cells(tab, 2) == ["4.00 psi", "Not taken", "Not taken"]
    expect office.status(office.b) is :in_date and office.report(first).later_test?.number == second
    expect next_gauge(office) == office.g
  })
}

test "a test on a retired valve can move from a retired gauge" with scenarios {
  play(() => {
    office = one_test()
    office.olga.send(Server.valves.set_retired(office.a, true))
    office.olga.send(Server.gauges.set_retired(office.g, true))
    office.ann.send(correcting_gauge(test_of_a, office.h))
    expect office.report(test_of_a).test.gauge == "H"
  })
}

// The last release with no gauge corrections wrote this, in a scene. Its test 3 is as in
// `one_test`, but its Check 1 was corrected from 5.10 on September 15.
const old_data = embed "../test/before_gauge_corrections/"

test "an old test keeps its correction, and its gauge can be corrected" with scenarios, test_tabs {
  play_on_data(old_data, () => {
    set_today("10-01")
    ann = signed_in("ann")
    tab = ann.open_tab("/tests/3")
    old_lines: List<Text> = ["Check 1: 5.10 psi → 5.20 psi", "Sep 15, 2026 · Misread my notes"]
    expect changes(tab) == old_lines

    ann.send(correcting_gauge(3, ann.send(Server.gauges.list())[1].id))
    tab.reload()
    expect changes(tab) == old_lines + ["Gauge: G → H", "Oct 1, 2026 · Borrowed Bo's gauge"]
  })
}

// ## What's refused

fn expect_no_correction(office: Office) {
  expect office.report(test_of_a).test.gauge == "G"
    and office.report(test_of_a).corrections.is_empty()
}

test "nobody corrects the gauge on another's test, but an admin does on their own" with scenarios {
  play(() => {
    (office, admin) = (one_test(), signed_in("admin"))
    for other in [joined("bo"), copy office.olga, copy admin] {
      expect other.send(correcting_gauge(test_of_a, office.h)) fails e
        and e.message == "Only the technician who recorded a test can correct its gauge."
    }

    expect_no_correction(office)
    own = office.record_parts(office.b, office.g, "07-01", [6.0, 1.5, 2.5], by: admin)
    admin.send(correcting_gauge(own, office.h))
    expect office.report(own).test.gauge == "H"
  })
}

test "the same gauge, a retired or unknown one, and a withdrawn test are refused" with scenarios {
  play(() => {
    office = one_test()
    k = add_k(office)
    office.olga.send(Server.gauges.set_retired(k, true))
    expect office.ann.send(correcting_gauge(test_of_a, office.g)) fails e
      and e.message == "That's this test's gauge already."
    expect office.ann.send(correcting_gauge(test_of_a, k)) fails e
      and e.message == "The office has retired that gauge."
    expect office.ann.send(correcting_gauge(test_of_a, "x")) fails e and e.kind is :not_found

    office.ann.send(withdrawing(test_of_a))
    expect office.ann.send(correcting_gauge(test_of_a, office.h)) fails e
      and e.message == "That test has been withdrawn."
    expect_no_correction(office)
  })
}

// The page's types can't hold the bad reasons, so this call is written out.
fn status_of_reason(office: Office, reason: Str) -> Int {
  body = "\{\"number\":{test_of_a},\"seen\":0,\"gauge_id\":\"{office.h}\",\"reason\":\"{reason}\"}"
  office.ann.post("/_calls/corrections/correct_gauge", body).status()
}

test "the server takes a reason of up to 200 characters that isn't blank" with scenarios {
  play(() => {
    office = one_test()
    for reason in ["", " ".repeat(3), "é".repeat(201)] {
      expect status_of_reason(office, reason) == 400
    }

    expect_no_correction(office)
    expect status_of_reason(office, "é".repeat(200)) == 200
  })
}

test "of several gauges sent at once one is saved, and so is a reading" with scenarios {
  play(() => {
    office = one_test()
    k = add_k(office)
    sent = [
      correcting_gauge(test_of_a, office.h),
      office.correcting_parts(test_of_a, [5.4, 2.0, 3.0]),
      correcting_gauge(test_of_a, k),
    ]
    are_saved = tasks.map_index(3, i => office.ann.post_call(sent[i]).status() == 200)
    expect are_saved[1] and are_saved[0] != are_saved[2]
    report = office.report(test_of_a)
    expect report.test.gauge == if are_saved[0] { "H" } else { "K" }
    expect report.test.reading == 5.4 and report.corrections.size == 2
  })
}

// ## Gauges that have failed

test "a failure that's already saved reexamines a test as soon as it's moved" with scenarios {
  play(() => {
    office = one_test()
    failure = office.check(office.h, "09-01", error: 0.3)
    office.ann.send(correcting_gauge(test_of_a, office.h))
    expect office.status(office.a) is :retest and office.report(test_of_a).lock is :failure
    expect office.olga.send(Server.reviews.of_check(failure))?.to_retest.size == 1
    expect office.ann.send(correcting_gauge(test_of_a, office.g, seen: 1)) fails e
      and e.message.contains("This test is locked")
  })
}

test "no locked test moves to a sound gauge, even if the failure is withdrawn" with scenarios {
  play(() => {
    office = one_test()
    correct_check_1(office, each(4.0, 5.1, 9.0))  // It fails, is recalled or stands.
    failure = office.fail_g()
    if each(false, true) {
      office.olga.send(Server.checks.withdraw(failure, "Mistyped"))
    }

    before = office.report(test_of_a)
    expect office.ann.send(correcting_gauge(test_of_a, office.h)) fails e
      and e.message.contains("The office can withdraw the test")
    expect office.report(test_of_a) == before
  })
}

test "a recalled pass moves to another failed gauge just if it stays recalled" with scenarios {
  play(() => {
    office = one_test()
    k = add_k(office)
    _ = office.fail_g()
    _ = (office.check(office.h, "09-01", error: 0.19), office.check(k, "09-01", error: 0.2))
    expect office.ann.send(correcting_gauge(test_of_a, office.h)) fails e and e.kind is :forbidden
    office.ann.send(correcting_gauge(test_of_a, k))
    expect office.status(office.a) is :retest and office.report(test_of_a).test.gauge == "K"
  })
}

test "only a test with a failing reading moves to a gauge that was out of use on its day"
    with scenarios {
  play(() => {
    office = one_test()
    _ = office.check(office.h, each("06-20", "07-01"), error: 0.1)
    _ = office.check(office.h, "07-02")
    expect office.ann.send(correcting_gauge(test_of_a, office.h)) fails e
      and e.message.contains("had failed its check by then")
    expect_no_correction(office)

    failed = office.record_parts(office.b, office.g, "07-01", [4.0, none, none])
    office.ann.send(correcting_gauge(failed, office.h))
    expect office.report(failed).lock is :failure and office.status(office.b) is :failed
  })
}

// ## The dialog

fn open_dialog(office: Office) -> BrowserTab {
  tab = office.ann.open_tab("/tests/{test_of_a}")
  tab.click("Correct the gauge")
  tab
}

fn save(tab: BrowserTab, gauge: Str, reason: Str = "Borrowed Bo's gauge") {
  tab.type("Gauge", gauge)
  tab.type("Reason", reason)
  tab.click("Save correction")
}

test "a technician chooses another gauge that's in service, and gives a reason"
    with scenarios, test_tabs {
  play(() => {
    office = one_test()
    k = add_k(office)
    office.olga.send(Server.gauges.set_retired(k, true))
    tab = open_dialog(office)
    expect tab.texts(css("option")) == ["Choose a gauge", "H"]
    save(tab, "H", reason: " ".repeat(2))
    expect tab.is_visible("Say why, in up to 200 characters.")
    expect tab.count(css("form .alert")) == 0
    expect_no_correction(office)

    save(tab, "H")
    expect tab.count(css("dialog[open]")) == 0 and facts(tab)[2..] == ["H", "Jun 15, 2026"]
    tab.click("Correct the gauge")
    save(tab, "G", reason: "It was mine")
    expect changes(tab) == [
      "Gauge: G → H",
      "Oct 1, 2026 · Borrowed Bo's gauge",
      "Gauge: H → G",
      "Oct 1, 2026 · It was mine",
    ]
  })
}

test "only its technician is offered the correction, until the test is withdrawn"
    with scenarios, test_tabs {
  play(() => {
    office = one_test()
    for other in [joined("bo"), copy office.olga, signed_in("admin")] {
      tab = other.open_tab("/tests/{test_of_a}")
      expect facts(tab)[2] == "G" and not tab.is_visible("Correct the gauge")
    }

    tab = office.ann.open_tab("/tests/{test_of_a}")
    tab.click("Withdraw")
    tab.type("Reason", "Wrong valve")
    tab.click("Withdraw test")
    expect tab.is_visible("Withdrawn") and not tab.is_visible("Correct the gauge")
  })
}

test "a dialog is refused once the gauge is corrected elsewhere, until it's opened again"
    with scenarios, test_tabs {
  play(() => {
    office = one_test()
    _ = add_k(office)
    (first, second) = (open_dialog(office), open_dialog(office))
    save(first, "H")
    is_changed_back = each(false, true)
    if is_changed_back {
      office.ann.send(correcting_gauge(test_of_a, office.g, seen: 1))
    }

    before = office.report(test_of_a)
    expect (before.test.gauge, before.corrections.size)
      == if is_changed_back { ("G", 2) } else { ("H", 1) }

    for _ in 0..2 {
      save(second, "K")
      expect second.has_text(css("form"), "was corrected elsewhere")
        and office.report(test_of_a) == before
      wait(5s)  // By now the page has heard of the change.
    }

    second.click("Cancel")
    second.click("Correct the gauge")
    save(second, "K")
    expect facts(second)[2] == "K"
  })
}

test "a dialog saves once, despite a lost reply or a reading that's corrected elsewhere"
    with scenarios, test_tabs {
  play(() => {
    office = one_test()
    tab = open_dialog(office)
    correct_check_1(office, 5.4)
    wait(5s)
    tab.set_network(:lost_reply(1))
    save(tab, "H")
    wait(45s)
    expect tab.count(css("dialog[open]")) == 0 and office.report(test_of_a).corrections.size == 2
    expect facts(tab)[2] == "H" and office.report(test_of_a).test.reading == 5.4
  })
}

test "a gauge that's retired while it's chosen saves nothing" with scenarios, test_tabs {
  play(() => {
    office = one_test()
    k = add_k(office)
    tab = open_dialog(office)
    tab.type("Gauge", "K")
    tab.type("Reason", "Borrowed Bo's gauge")
    office.olga.send(Server.gauges.set_retired(k, true))
    wait(each(0s, 5s))
    tab.click("Save correction")
    expect tab.count(css("dialog[open]")) == 1
    expect_no_correction(office)
  })
}

test "the dialog says so if the test is locked, or there's no other gauge"
    with scenarios, test_tabs {
  play(() => {
    office = one_test()
    k = add_k(office)
    tab = open_dialog(office)
    expect not tab.has_text(css("form"), "locked")
      and not tab.has_text(css("form"), "No other gauge")
    _ = office.fail_g()
    for gauge in [copy office.h, copy k] {
      office.olga.send(Server.gauges.set_retired(gauge, true))
    }

    wait(5s)
    expect tab.has_text(css("form"), "The test is locked")
      and tab.has_text(css("form"), "No other gauge is in service.")
  })
}

test "a gauge that was never checked gets a warning, and its long serial number fits on a phone"
    with scenarios, test_tabs {
  play(() => {
    (office, serial) = (one_test(), "W".repeat(40))
    _ = add_gauge(office.olga, serial)
    tab = open_dialog(office)
    tab.resize(390, 800)
    tab.type("Gauge", "{serial} (Never checked)")
    expect tab.is_visible("This gauge has no good check in the last year. Tell the office.")
    expect_to_fit(tab)

    save(tab, "{serial} (Never checked)", reason: "W".repeat(200))
    expect facts(tab)[2..] == [serial, "None"] and changes(tab)[0] == "Gauge: G → {serial}"
    expect_to_fit(tab)
    expect not tab.overflows_horizontally(css(".corrections, .corrections :is(span, small)"))
    tab.click("Correct the gauge")
    expect_to_fit(tab)
  })
}
