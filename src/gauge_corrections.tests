// Putting right the gauge on a test. Each scene starts from `one_test`, or from older data.
import calls { Seen }
import tasks
import test_tabs { BrowserTab, css }
import extra/data_table { Query }
import server/scenarios { TestClient, kill, start, wait }
import ../share/pressure { Pressure }
import ../share/readings { Part, usual_parts }
import ../share/results { Status }
import ./checks
import ./corrections
import ./gauges
import ./main { play, play_on_data, set_today }
import ./recalls { check }
import ./records { Reason }
import ./retests
import ./reviews
import ./test_log
import ./valve_tests { NewTest, Report }
import ./valves { ValveDetails }
import ./testing/requests { add_gauge, correcting_gauge, named, withdrawing }
import ./testing/samples { date, details_of }
import ./testing/screens { cells, expect_to_fit }
import ./testing/users { invited, joined, signed_in }

data Van { olga: TestClient, ann: TestClient, a: Text, b: Text, g: Text, h: Text, k: Text }

const test_of_a = 4  // Its number follows the three checks'.

// It's October 1. Gauges G and K had good checks on June 1, and H on June 15. Valves A and B have
// the usual parts, and Ann tested A with G on July 1.
fn one_test() -> Van {
  set_today("10-01")
  (olga, _) = invited("olga", :office)
  ids = ["A", "B"].map(serial => olga.send(Server.valves.add(ValveDetails {
    ..details_of(serial),
    parts: usual_parts,
  })))

  (g, h, k) = (add_gauge(olga, "G"), add_gauge(olga, "H"), add_gauge(olga, "K"))
  _ = (check(olga, g, "06-01"), check(olga, k, "06-01"), check(olga, h, "06-15"))
  van = Van { olga, ann: joined("ann"), a: ids[0], b: ids[1], g, h, k }
  expect van.record(van.a, van.g, "07-01", [5.2, 2.0, 3.0]) == test_of_a
  van
}

fn Van.record(self, valve: Str, gauge_id: Str, on: Str, pressures: [Pressure?]) -> Int {
  @ann.send(Server.valve_tests.record(valve, NewTest { gauge_id, day: date(on) }, named(pressures)))
}

fn Van.report(self, number: Int = test_of_a) -> Report {
  @olga.send(Server.valve_tests.report(number))
}

fn Van.status(self, valve: Str) -> Status { @olga.send(Server.valves.one(valve)).status }

fn Van.correct_check_1(self, psi: Pressure, reason: Reason = "A slip") {
  seen = Seen.of(readings.pressures(@report().readings))
  @ann.send(Server.corrections.correct(test_of_a, seen, named([psi, 2.0, 3.0]), reason))
}

fn Van.logged(self, filter: Str) -> List<Int> {
  @olga.send(Server.test_log.page(Query { filter })).rows.map(it => it.number)
}

fn Van.next_gauge(self) -> Text { @ann.open_tab("/valves/{@b}/record").value("Gauge") }

// The report's date, technician, gauge and last good check.
fn facts(tab: BrowserTab) -> List<Text> { tab.texts(css(".facts dd"))[..4] }

// The corrections' lines, without those of the readings that stayed as they were.
fn changes(tab: BrowserTab) -> List<Text> {
  tab.texts(css(".corrections :is(span, small)")).filter(it => not it.ends_with("unchanged"))
}

// ## What a correction does

test "a test keeps its number, date and readings, and becomes the new gauge's"
    with scenarios, test_tabs {
  play(() => {
    van = one_test()
    van.ann.send(correcting_gauge(test_of_a, van.h))
    tab = van.ann.open_tab("/tests/{test_of_a}")
    expect tab.is_visible("Record 4, entered on Oct 1, 2026")
    expect facts(tab) == ["Jul 1, 2026", "ann", "H", "Jun 15, 2026"]
    expect cells(tab, 2) == ["5.20 psi", "2.00 psi", "3.00 psi"]
    expect changes(tab) == ["Gauge: G → H", "Oct 1, 2026 · Borrowed Bo's gauge"]
    expect tab.is_visible("Good through Jul 1, 2027.") and van.status(van.a) is :in_date

    expect van.logged("") == [test_of_a] and van.logged("gauge:{van.h}") == [test_of_a]
    expect van.logged("gauge:{van.g}").is_empty() and van.next_gauge() == van.h
  })
}

test "the new gauge's failure reexamines the test" with scenarios {
  play(() => {
    van = one_test()
    van.ann.send(correcting_gauge(test_of_a, van.h))
    impact = van.olga.send(Server.reviews.preview(van.h, date("09-01"), 0.3))
    expect impact.tests == 1 and impact.valves_to_retest == 1
    _ = check(van.olga, van.h, "09-01", error: 0.3)
    expect van.olga.send(Server.retests.list()).map(it => it.test.valve) == ["A"]
    expect van.olga.get("/retests.csv").body.lines()[1].contains(",2026-07-01,H,5.20,")
  })
}

test "the old gauge's failure doesn't reexamine the test" with scenarios {
  play(() => {
    van = one_test()
    van.ann.send(correcting_gauge(test_of_a, van.h))
    expect van.olga.send(Server.reviews.preview(van.g, date("09-01"), 0.3)).tests == 0
    _ = check(van.olga, van.g, "09-01", error: 0.3)
    expect van.report().test.verdict is :passed and van.status(van.a) is :in_date
  })
}

test "a report lists both kinds of correction in order, even after a restart"
    with scenarios, test_tabs {
  play(() => {
    van = one_test()
    van.correct_check_1(5.4, reason: "First")
    van.ann.send(correcting_gauge(test_of_a, van.h, reason: "Second"))
    van.correct_check_1(5.5, reason: "Third")
    van.ann.send(correcting_gauge(test_of_a, van.g, seen: 1, reason: "Fourth"))
    if each(false, true) {
      kill()
      start([])
    }

    tab = van.ann.open_tab("/tests/{test_of_a}")
    expect facts(tab)[2] == "G"
    expect changes(tab) == [
      "Check 1: 5.20 psi → 5.40 psi",
      "Oct 1, 2026 · First",
      "Gauge: G → H",
      "Oct 1, 2026 · Second",
      "Check 1: 5.40 psi → 5.50 psi",
      "Oct 1, 2026 · Third",
      "Gauge: H → G",
      "Oct 1, 2026 · Fourth",
    ]
  })
}

test "an earlier test keeps its parts, its blanks and its place" with scenarios, test_tabs {
  play(() => {
    van = one_test()
    first = van.record(van.b, van.g, "07-01", [4.0, none, none])
    second = van.record(van.b, van.g, "07-01", [6.0, 1.5, 2.5])
    details = van.olga.send(Server.valves.one(van.b)).details
    parts = usual_parts + [Part { name: "Bypass", minimum: 1.0 }]
    _ = van.olga.send(Server.valves.update(van.b, calls.Edit.of(details, ValveDetails {
      ..details,
      parts,
    })))

    van.ann.send(correcting_gauge(first, van.h))

    tab = van.ann.open_tab("/tests/{first}")
    expect tab.texts(css(".outcome strong")) == ["Fail"] and facts(tab)[2] == "H"
    expect cells(tab, 2) == ["4.00 psi", "Not taken", "Not taken"]
    expect van.status(van.b) is :in_date and van.report(first).later_test?.number == second
    expect van.next_gauge() == van.g
  })
}

test "a test on a retired valve can move from a retired gauge" with scenarios {
  play(() => {
    van = one_test()
    van.olga.send(Server.valves.set_retired(van.a, true))
    van.olga.send(Server.gauges.set_retired(van.g, true))
    van.ann.send(correcting_gauge(test_of_a, van.h))
    expect van.report().test.gauge == "H"
  })
}

// The last release with no gauge corrections wrote this, in a scene. Its test 3 is as in
// `one_test`, but its Check 1 was corrected from 5.10 on September 15.
const old_data = embed "../test/before_gauge_corrections/"

test "an old test keeps its correction, and its gauge can be corrected" with scenarios, test_tabs {
  play_on_data(old_data, () => {
    set_today("10-01")
    ann = signed_in("ann")
    tab = ann.open_tab("/tests/3")
    old_lines: List<Text> = ["Check 1: 5.10 psi → 5.20 psi", "Sep 15, 2026 · Misread my notes"]
    expect changes(tab) == old_lines

    ann.send(correcting_gauge(3, ann.send(Server.gauges.list())[1].id))
    tab.reload()
    expect changes(tab) == old_lines + ["Gauge: G → H", "Oct 1, 2026 · Borrowed Bo's gauge"]
  })
}

// ## What's refused

fn Van.expect_no_correction(self) {
  expect @report().test.gauge == "G" and @report().corrections.is_empty()
}

test "nobody corrects the gauge on another's test, but an admin does on their own" with scenarios {
  play(() => {
    (van, admin) = (one_test(), signed_in("admin"))
    for other in [joined("bo"), copy van.olga, copy admin] {
      expect other.send(correcting_gauge(test_of_a, van.h)) fails e
        and e.message == "Only the technician who recorded a test can correct its gauge."
    }

    van.expect_no_correction()
    own = Van { ..van, ann: admin }.record(van.b, van.g, "07-01", [6.0, 1.5, 2.5])
    admin.send(correcting_gauge(own, van.h))
    expect van.report(own).test.gauge == "H"
  })
}

test "the same gauge, a retired or unknown one, and a withdrawn test are refused" with scenarios {
  play(() => {
    van = one_test()
    van.olga.send(Server.gauges.set_retired(van.k, true))
    expect van.ann.send(correcting_gauge(test_of_a, van.g)) fails e
      and e.message == "That's this test's gauge already."
    expect van.ann.send(correcting_gauge(test_of_a, van.k)) fails e
      and e.message == "The office has retired that gauge."
    expect van.ann.send(correcting_gauge(test_of_a, "x")) fails e and e.kind is :not_found

    van.ann.send(withdrawing(test_of_a))
    expect van.ann.send(correcting_gauge(test_of_a, van.h)) fails e
      and e.message == "That test has been withdrawn."
    van.expect_no_correction()
  })
}

// The page's types can't hold the bad reasons, so this call is written out.
fn Van.status_of_reason(self, reason: Str) -> Int {
  body = "\{\"number\":{test_of_a},\"seen\":0,\"gauge_id\":\"{@h}\",\"reason\":\"{reason}\"}"
  @ann.post("/_calls/corrections/correct_gauge", body).status()
}

test "the server takes a reason of up to 200 characters that isn't blank" with scenarios {
  play(() => {
    van = one_test()
    for reason in ["", " ".repeat(3), "é".repeat(201)] {
      expect van.status_of_reason(reason) == 400
    }

    van.expect_no_correction()
    expect van.status_of_reason("é".repeat(200)) == 200
  })
}

test "of several gauges sent at once one is saved, and so is a reading" with scenarios {
  play(() => {
    van = one_test()
    seen = Seen.of(readings.pressures(van.report().readings))
    sent = [
      correcting_gauge(test_of_a, van.h),
      Server.corrections.correct(test_of_a, seen, named([5.4, 2.0, 3.0]), "A slip"),
      correcting_gauge(test_of_a, van.k),
    ]
    are_saved = tasks.map_index(3, i => van.ann.post_call(sent[i]).status() == 200)
    expect are_saved[1] and are_saved[0] != are_saved[2]
    report = van.report()
    expect report.test.gauge == if are_saved[0] { "H" } else { "K" }
    expect report.test.reading == 5.4 and report.corrections.size == 2
  })
}

// ## Gauges that have failed

test "a failure that's already saved reexamines a test as soon as it's moved" with scenarios {
  play(() => {
    van = one_test()
    failure = check(van.olga, van.h, "09-01", error: 0.3)
    van.ann.send(correcting_gauge(test_of_a, van.h))
    expect van.status(van.a) is :retest and van.report().lock is :failure
    expect van.olga.send(Server.reviews.of_check(failure))?.to_retest.size == 1
    expect van.ann.send(correcting_gauge(test_of_a, van.g, seen: 1)) fails e
      and e.message.contains("This test is locked")
  })
}

test "no locked test moves to a sound gauge, even if the failure is withdrawn" with scenarios {
  play(() => {
    van = one_test()
    van.correct_check_1(each(4.0, 5.1, 9.0))  // It fails, is recalled or stands.
    failure = check(van.olga, van.g, "09-01", error: 0.3)
    if each(false, true) { van.olga.send(Server.checks.withdraw(failure, "Mistyped")) }
    before = van.report()
    expect van.ann.send(correcting_gauge(test_of_a, van.h)) fails e
      and e.message.contains("The office can withdraw the test")
    expect van.report() == before
  })
}

test "a recalled pass moves to another failed gauge just if it stays recalled" with scenarios {
  play(() => {
    van = one_test()
    _ = check(van.olga, van.g, "09-01", error: 0.3)
    _ = (check(van.olga, van.h, "09-01", error: 0.19), check(van.olga, van.k, "09-01", error: 0.2))
    expect van.ann.send(correcting_gauge(test_of_a, van.h)) fails e and e.kind is :forbidden
    van.ann.send(correcting_gauge(test_of_a, van.k))
    expect van.status(van.a) is :retest and van.report().test.gauge == "K"
  })
}

test "only a test with a failing reading moves to a gauge that was out of use on its day"
    with scenarios {
  play(() => {
    van = one_test()
    _ = check(van.olga, van.h, each("06-20", "07-01"), error: 0.1)
    _ = check(van.olga, van.h, "07-02")
    expect van.ann.send(correcting_gauge(test_of_a, van.h)) fails e
      and e.message.contains("had failed its check by then")
    van.expect_no_correction()

    failed = van.record(van.b, van.g, "07-01", [4.0, none, none])
    van.ann.send(correcting_gauge(failed, van.h))
    expect van.report(failed).lock is :failure and van.status(van.b) is :failed
  })
}

test "a late pass doesn't get past a retest by being recorded with another gauge" with scenarios {
  play(() => {
    van = one_test()
    _ = check(van.olga, van.g, "09-01", error: 0.3)
    late = van.record(van.a, van.h, "08-01", [9.0, 3.0, 4.0])
    expect van.ann.send(correcting_gauge(late, van.g)) fails e
      and e.message.contains("needs a retest with a sound gauge")

    _ = van.record(van.a, van.h, "10-01", [9.0, 3.0, 4.0])
    van.ann.send(correcting_gauge(late, van.g))
    expect van.report(late).test.verdict is :stands
  })
}

test "a late pass moves to a gauge that recalls it, and its valve is back on the list"
    with scenarios {
  play(() => {
    van = one_test()
    _ = check(van.olga, van.g, "09-01", error: 0.3)
    van.ann.send(correcting_gauge(van.record(van.a, van.h, "08-01", [5.3, 3.0, 4.0]), van.g))
    expect van.status(van.a) is :retest
  })
}

test "a repaired valve's pass isn't held up by a failure that was entered after it" with scenarios {
  play(() => {
    van = one_test()
    _ = van.record(van.b, van.g, "07-01", [4.0, none, none])
    repaired = van.record(van.b, van.g, "07-01", [6.0, 1.5, 2.5])
    _ = check(van.olga, van.h, "09-01", error: 0.3)
    van.ann.send(correcting_gauge(repaired, van.h))
    expect van.report(repaired).test.verdict is :stands and van.status(van.b) is :in_date
  })
}

// ## The dialog

fn Van.open_dialog(self) -> BrowserTab {
  tab = @ann.open_tab("/tests/{test_of_a}")
  tab.click("Correct the gauge")
  tab
}

fn save(tab: BrowserTab, gauge: Str, reason: Str = "Borrowed Bo's gauge") {
  tab.type("Gauge", gauge)
  tab.type("Reason", reason)
  tab.click("Save correction")
}

test "a technician chooses another gauge that's in service, and gives a reason"
    with scenarios, test_tabs {
  play(() => {
    van = one_test()
    van.olga.send(Server.gauges.set_retired(van.k, true))
    tab = van.open_dialog()
    expect tab.texts(css("option")) == ["Choose a gauge", "H"]
    save(tab, "H", reason: " ".repeat(2))
    expect tab.is_visible("Say why, in up to 200 characters.")
    expect tab.count(css("form .alert")) == 0
    van.expect_no_correction()

    save(tab, "H")
    expect tab.count(css("dialog[open]")) == 0 and facts(tab)[2..] == ["H", "Jun 15, 2026"]
    tab.click("Correct the gauge")
    save(tab, "G", reason: "It was mine")
    expect changes(tab) == [
      "Gauge: G → H",
      "Oct 1, 2026 · Borrowed Bo's gauge",
      "Gauge: H → G",
      "Oct 1, 2026 · It was mine",
    ]
  })
}

test "only its technician is offered the correction, until the test is withdrawn"
    with scenarios, test_tabs {
  play(() => {
    van = one_test()
    for other in [joined("bo"), copy van.olga, signed_in("admin")] {
      tab = other.open_tab("/tests/{test_of_a}")
      expect facts(tab)[2] == "G" and not tab.is_visible("Correct the gauge")
    }

    tab = van.ann.open_tab("/tests/{test_of_a}")
    tab.click("Withdraw")
    tab.type("Reason", "Wrong valve")
    tab.click("Withdraw test")
    expect tab.is_visible("Withdrawn") and not tab.is_visible("Correct the gauge")
  })
}

test "a dialog is refused once the gauge is corrected elsewhere, until it's opened again"
    with scenarios, test_tabs {
  play(() => {
    van = one_test()
    (first, second) = (van.open_dialog(), van.open_dialog())
    save(first, "H")
    is_changed_back = each(false, true)
    if is_changed_back { van.ann.send(correcting_gauge(test_of_a, van.g, seen: 1)) }
    before = van.report()
    expect (before.test.gauge, before.corrections.size)
      == if is_changed_back { ("G", 2) } else { ("H", 1) }

    for _ in 0..2 {
      save(second, "K")
      expect second.has_text(css("form"), "was corrected elsewhere") and van.report() == before
      wait(5s)  // By now the page has heard of the change.
    }

    second.click("Cancel")
    second.click("Correct the gauge")
    save(second, "K")
    expect facts(second)[2] == "K"
  })
}

test "a dialog saves once, despite a lost reply or a reading that's corrected elsewhere"
    with scenarios, test_tabs {
  play(() => {
    van = one_test()
    tab = van.open_dialog()
    van.correct_check_1(5.4)
    wait(5s)
    tab.set_network(:lost_reply(1))
    save(tab, "H")
    wait(45s)
    expect tab.count(css("dialog[open]")) == 0 and van.report().corrections.size == 2
    expect facts(tab)[2] == "H" and van.report().test.reading == 5.4
  })
}

test "a gauge that's retired while it's chosen saves nothing" with scenarios, test_tabs {
  play(() => {
    van = one_test()
    tab = van.open_dialog()
    tab.type("Gauge", "K")
    tab.type("Reason", "Borrowed Bo's gauge")
    van.olga.send(Server.gauges.set_retired(van.k, true))
    wait(each(0s, 5s))
    tab.click("Save correction")
    expect tab.count(css("dialog[open]")) == 1
    van.expect_no_correction()
  })
}

test "the dialog says so if the test is locked, or there's no other gauge"
    with scenarios, test_tabs {
  play(() => {
    van = one_test()
    tab = van.open_dialog()
    expect not tab.has_text(css("form"), "locked")
      and not tab.has_text(css("form"), "No other gauge")
    _ = check(van.olga, van.g, "09-01", error: 0.3)
    for gauge in [copy van.h, copy van.k] { van.olga.send(Server.gauges.set_retired(gauge, true)) }
    wait(5s)
    expect tab.has_text(css("form"), "The test is locked")
      and tab.has_text(css("form"), "No other gauge is in service.")
  })
}

test "a gauge that was never checked gets a warning, and its long serial number fits on a phone"
    with scenarios, test_tabs {
  play(() => {
    (van, serial) = (one_test(), "W".repeat(40))
    _ = add_gauge(van.olga, serial)
    tab = van.open_dialog()
    tab.resize(390, 800)
    tab.type("Gauge", "{serial} (Never checked)")
    expect tab.is_visible("This gauge has no good check in the last year. Tell the office.")
    expect_to_fit(tab)

    save(tab, "{serial} (Never checked)", reason: "W".repeat(200))
    expect facts(tab)[2..] == [serial, "None"] and changes(tab)[0] == "Gauge: G → {serial}"
    expect_to_fit(tab)
    expect not tab.overflows_horizontally(css(".corrections, .corrections :is(span, small)"))
    tab.click("Correct the gauge")
    expect_to_fit(tab)
  })
}
