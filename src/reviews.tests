import test_tabs { BrowserTab, css }
import server/scenarios { becomes_true }
import ./checks { fail_gauge, pass_gauge }
import ./gauges
import ./main { play }
import ./retests
import ./valve_tests { Shop, open_shop }
import ./valves
import ./testing/requests { add_gauge, add_valve, correcting, withdrawing }
import ./testing/samples { day }
import ./testing/screens { cells, warns_of_good_check }

// G-1 had its last good check on January 10. If it's then found to be off by 0.3 psi:
// - V-1 has two close passes, and V-2 has one whose margin is just the error.
// - V-3's margin is just over the error, and V-4 failed.
// - V-5 was tested before the good check, V-6 with another gauge, and V-7's test is withdrawn.
pub fn busy_shop() -> Shop {
  shop = open_shop()
  ids = [2, 3, 4, 5, 6, 7].map(n => add_valve(shop.olga, "V-{n}"))
  _ = (pass_gauge(shop.olga, shop.gauge, 10), pass_gauge(shop.olga, shop.gauge, 2))
  _ = (shop.record(12, 2.1), shop.record(32, 2.0))
  _ = shop.record(22, 2.3, valve: ids[0])
  _ = shop.record(17, 2.31, valve: ids[1])
  _ = shop.record(27, 1.0, valve: ids[2])
  _ = shop.record(9, 2.1, valve: ids[3])
  _ = shop.record(20, 2.1, valve: ids[4], gauge: add_gauge(shop.olga, "G-2"))
  shop.ann.send(withdrawing(shop.record(20, 2.1, valve: ids[5])))
  shop
}

fn valves_in(tab: BrowserTab, section: Str) -> List<Text> {
  tab.texts(css("{section} tbody td:nth-child(2) small"))
}

test "a failure lists which results stand and which valves need retesting"
    with scenarios, test_tabs {
  play(() => {
    shop = busy_shop()
    tab = shop.ann.open_tab("/checks/{fail_gauge(shop.olga, shop.gauge, 50, 0.3)}")
    expect tab.has_text(css(".lead"), "since its last good check on an earlier day, Jan 10, 2027.")
    expect tab.texts(css(".stats dd")) == ["5", "2", "3", "2"]
    expect valves_in(tab, "#to-retest") == ["V-2", "V-1"]
    expect valves_in(tab, "#standing") == ["V-3", "V-4"]
    expect cells(tab, 6, within: "#standing") == ["Pass stands", "Fail"]
    expect cells(tab, 1, within: "#closed") == ["Jan 12, 2027"]

    tab.click("Jan 22, 2027")
    expect tab.has_text(
      css(".outcome"),
      "The margin of 0.30 psi isn't more than the error of 0.30 psi.",
    )
  })
}

test "the chart puts each test at its date, and a close pass in the band"
    with scenarios, test_tabs {
  play(() => {
    shop = busy_shop()
    tab = shop.ann.open_tab("/checks/{fail_gauge(shop.olga, shop.gauge, 50, 0.5)}")
    expect tab.attribute(css(".margin-chart rect"), "y") == "60%"
    expect tab.attribute(css(".margin-chart rect"), "height") == "20%"

    // The dots are for V-3, V-2 and V-1's later test, then V-4, and then V-1's earlier test.
    dots = [1, 2, 3, 4, 5].map(n => css(".margin-chart circle:nth-of-type({n})"))
    expect dots.map(dot => tab.attribute(dot, "cx") else "") == ["26%", "50%", "98%", "74%", "2%"]
    expect dots.map(dot => tab.attribute(dot, "cy") else "")
      == ["67.6%", "68%", "80%", "100%", "76%"]
  })
}

test "an open review follows a repair, a retest and a worse failure" with scenarios, test_tabs {
  play(() => {
    shop = busy_shop()
    tab = shop.olga.open_tab("/checks/{fail_gauge(shop.olga, shop.gauge, 50, 0.3)}")
    _ = (
      pass_gauge(shop.olga, shop.gauge, 55),
      shop.record(56, 2.0),
      pass_gauge(shop.olga, shop.gauge, 58),
    )
    expect becomes_true(15s, () => valves_in(tab, "#to-retest") == ["V-2"])
    expect tab.has_text(css(".lead"), "until it passed on Feb 24, 2027.")

    _ = fail_gauge(shop.olga, shop.gauge, 52, 0.4)
    expect becomes_true(15s, () => valves_in(tab, "#to-retest") == ["V-3", "V-2"])
    expect tab.has_text(css(".alert"), "Another check found this gauge off by 0.40 psi")
  })
}

test "the office is told what a failure would do before recording it" with scenarios, test_tabs {
  play(() => {
    shop = busy_shop()
    tab = shop.olga.open_tab("/gauges/{shop.gauge}")
    tab.click("Record a check")
    tab.click("Failed")
    tab.type("Error found (psi)", "0.05")
    expect becomes_true(
      5s,
      () => tab.is_visible("This reexamines 5 tests, and leaves 1 valve to retest."),
    )
    tab.type("Error found (psi)", "0.3")
    expect becomes_true(
      5s,
      () => tab.is_visible("This reexamines 5 tests, and leaves 2 valves to retest."),
    )
    expect shop.ann.send(Server.valves.one(shop.valve)).status is :in_date
    expect shop.ann.send(Server.reviews.preview(shop.gauge, day(60), 0.3)) fails e
      and e.kind is :forbidden
  })
}

test "withdrawing a failure restores the passes that it recalled" with scenarios {
  play(() => {
    shop = busy_shop()
    failure = fail_gauge(shop.olga, shop.gauge, 50, 0.3)
    expect shop.ann.send(Server.valves.one(shop.valve)).status is :retest
    shop.olga.send(Server.checks.withdraw(failure, "Wrong gauge"))
    expect shop.ann.send(Server.valves.one(shop.valve)).status is :in_date
    expect shop.ann.send(Server.reviews.of_check(failure)) is none
  })
}

// ## A good check and a failure on one day

// G-1 had a good check on January 10. D was tested the day before, and A, B and C on January 20.
// The shop's own valve is A.
fn january_shop() -> Shop {
  opened = open_shop()
  shop = Shop { ..opened, valve: add_valve(opened.olga, "A") }
  _ = pass_gauge(shop.olga, shop.gauge, 10)
  _ = shop.record(9, 2.1, valve: add_valve(shop.olga, "D"))
  _ = shop.record(20, 2.1)
  _ = shop.record(20, 2.3, valve: add_valve(shop.olga, "B"))
  _ = shop.record(20, 2.31, valve: add_valve(shop.olga, "C"))
  shop
}

const february_19 = 50

fn retest_serials(shop: Shop) -> List<Text> {
  shop.ann.send(Server.retests.list()).map(it => it.test.valve)
}

// Has Olga fill in a failure of 0.3 psi for February 19, without saving it.
fn type_february_failure(shop: Shop) -> BrowserTab {
  tab = shop.olga.open_tab("/gauges/{shop.gauge}")
  tab.click("Record a check")
  tab.click("Failed")
  tab.type("Date of the check", "2027-02-19")
  tab.type("Error found (psi)", "0.3")
  tab
}

test "a failure that's entered again with a larger error still reaches past that day's good check"
    with scenarios, test_tabs {
  play(() => {
    shop = january_shop()
    mistyped = fail_gauge(shop.olga, shop.gauge, february_19, 0.2)
    _ = pass_gauge(shop.olga, shop.gauge, february_19)
    expect retest_serials(shop) == ["A"]

    shop.olga.send(Server.checks.withdraw(mistyped, "It says 0.30"))
    tab = type_february_failure(shop)
    expect becomes_true(
      5s,
      () => tab.is_visible("This reexamines 3 tests, and leaves 2 valves to retest."),
    )

    expect warns_of_good_check(tab)
    tab.click("Record check")
    expect retest_serials(shop) == ["A", "B"]
    expect valves_in(tab, "#to-retest") == ["A", "B"] and valves_in(tab, "#standing") == ["C"]
    expect cells(tab, 6, within: "#standing") == ["Pass stands"]
    expect tab.texts(css(".stats dd")) == ["3", "1", "2", "2"]
    expect tab.has_text(css(".lead"), "Jan 10, 2027.")
  })
}

test "a good check that's entered before that day's failure clears neither valves nor the gauge"
    with scenarios {
  play(() => {
    shop = january_shop()
    _ = pass_gauge(shop.olga, shop.gauge, february_19)
    _ = fail_gauge(shop.olga, shop.gauge, february_19, 0.3)
    expect retest_serials(shop) == ["A", "B"]
    expect shop.ann.send(Server.gauges.one(shop.gauge)).condition.label == "Failed, don't use"
    expect shop.record(february_19 + 1, 2.1) fails e and e.message.contains("had failed its check")
    test_of_a = shop.ann.send(Server.valve_tests.of_valve(shop.valve))[0]
    expect shop.ann.send(correcting(test_of_a.number, 2.1, 3.0)) fails e
      and e.message.contains("can only be lowered")

    // Recording the good check again clears the gauge, and still no valve.
    _ = pass_gauge(shop.olga, shop.gauge, february_19)
    expect shop.ann.send(Server.gauges.one(shop.gauge)).condition.label == "Accurate"
    expect retest_serials(shop) == ["A", "B"]
    expect shop.verdict(shop.record(february_19 + 1, 2.1)) is :passed
    expect retest_serials(shop) == ["B"]
  })
}

test "the check that's entered last decides whether later days' tests are in doubt" with scenarios {
  play(() => {
    shop = january_shop()
    _ = pass_gauge(shop.olga, shop.gauge, february_19)
    _ = shop.record(february_19 + 3, 2.1, valve: add_valve(shop.olga, "E"))
    _ = fail_gauge(shop.olga, shop.gauge, february_19, 0.3)
    expect retest_serials(shop) == ["A", "B", "E"]
    _ = pass_gauge(shop.olga, shop.gauge, february_19)
    expect retest_serials(shop) == ["A", "B"]
  })
}

test "a good check on the day before a failure clears the earlier tests" with scenarios, test_tabs {
  play(() => {
    shop = january_shop()
    _ = pass_gauge(shop.olga, shop.gauge, february_19 - 1)
    tab = type_february_failure(shop)
    expect becomes_true(
      5s,
      () => tab.is_visible("This reexamines 0 tests, and leaves 0 valves to retest."),
    )

    expect not warns_of_good_check(tab)
    tab.click("Record check")
    expect tab.texts(css(".stats dd")) == ["0", "0", "0", "0"] and retest_serials(shop) == []
    expect tab.has_text(css(".lead"), "Feb 18, 2027.")
  })
}

test "with no good check on an earlier day, a failure reaches back to the first test"
    with scenarios, test_tabs {
  play(() => {
    shop = january_shop()
    january_check = shop.olga.send(Server.checks.of_gauge(shop.gauge))[0]
    shop.olga.send(Server.checks.withdraw(january_check.number, "Wrong gauge"))
    _ = pass_gauge(shop.olga, shop.gauge, february_19)
    tab = shop.olga.open_tab("/checks/{fail_gauge(shop.olga, shop.gauge, february_19, 0.3)}")
    expect retest_serials(shop) == ["D", "A", "B"]
    expect tab.texts(css(".stats dd")) == ["4", "1", "3", "3"]
    expect tab.has_text(css(".lead"), "this reexamines its tests from the first.")
  })
}
