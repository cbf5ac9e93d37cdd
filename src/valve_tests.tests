import calls
import test_tabs { css, open_blank_tab }
import server/scenarios { TestClient, anonymous, kill, start, wait }
import ./checks { fail_gauge, pass_gauge }
import ./gauges
import ./main { play }
import ./reviews
import ./valves
import ./testing/requests { add_gauge, add_valve, recording }
import ./testing/samples { day, details_of }
import ./testing/screens { cells }
import ./testing/users { invited, joined }

// Olga is in the office, and Ann is a technician. There's a gauge G-1, and a valve V-1 whose
// minimum is 2 psi.
pub data Shop { olga: TestClient, ann: TestClient, gauge: Text, valve: Text }

pub fn open_shop() -> Shop {
  (olga, _) = invited("olga", :office)
  (gauge, valve) = (add_gauge(olga, "G-1"), add_valve(olga, "V-1"))
  Shop { olga, ann: joined("ann"), gauge, valve }
}

// Has Ann test a valve, which is V-1 with G-1 unless another is given.
pub fn Shop.record(
  self,
  count: Int,
  reading: Pressure,
  valve: Text? = none,
  gauge: Text? = none,
) -> Int {
  @ann.send(recording(valve else @valve, gauge else @gauge, day(count), reading))
}

pub fn Shop.verdict(self, number: Int) -> Verdict {
  @olga.send(Server.valve_tests.report(number)).test.verdict
}

test "a technician records a test, and gets its report" with scenarios, test_tabs {
  play(() => {
    shop = open_shop()
    _ = pass_gauge(shop.olga, shop.gauge, 10)
    tab = shop.ann.open_tab("/valves/{shop.valve}")
    tab.click("Record a test")
    tab.type("Reading (psi)", "1.9")
    expect tab.is_visible("Fails, 0.10 psi below the minimum.")
    tab.type("Reading (psi)", "24")
    expect tab.has_text(css(".hint"), "Check the decimal point.")
    tab.type("Reading (psi)", "2.4")
    expect tab.is_visible("Passes, with a margin of 0.40 psi.")
    tab.type("Gauge", "G-1")
    tab.click("Record test")

    expect tab.texts(css(".outcome strong, .outcome p")) == ["Pass", "Good through Mar 1, 2028."]
    expect tab.texts(css(".stats dd")) == ["2.40 psi", "2.00 psi", "+0.40 psi"]
    expect tab.texts(css(".facts dd"))[..4] == ["Mar 1, 2027", "ann", "G-1", "Jan 10, 2027"]
  })
}

test "a blank or unreadable reading is refused, and what was typed lasts through a reload"
    with scenarios, test_tabs {
  play(() => {
    shop = open_shop()
    tab = shop.ann.open_tab("/valves/{shop.valve}/record")
    tab.type("Gauge", "G-1 (Never checked)")
    tab.click("Record test")
    expect tab.has_text(css("form"), "Enter a reading for Reading.")
    tab.type("Reading (psi)", "201")
    tab.click("Record test")
    expect tab.is_visible("Enter a pressure from 0 to 200 psi.")
    tab.type("Reading (psi)", "2.4")
    tab.reload()
    expect tab.value("Reading (psi)") == "2.4"
      and tab.is_visible("Passes, with a margin of 0.40 psi.")
  })
}

test "a reading is judged as it's typed, even where decimals have a comma"
    with scenarios, test_tabs {
  play(() => {
    shop = open_shop()
    _ = shop.ann.open_tab("/", browser: "phone")
    tab = open_blank_tab(browser: "phone")
    tab.set_language("de")
    tab.visit("/valves/{shop.valve}/record")
    tab.type("Reading (psi)", "2,4")
    expect tab.is_visible("Passes, with a margin of 0.40 psi.")
  })
}

test "a valve lists its own tests by their dates, and each keeps its minimum"
    with scenarios, test_tabs {
  play(() => {
    shop = open_shop()
    _ = (
      shop.record(20, 2.0),
      shop.record(10, 1.5),
      shop.record(30, 9.0, valve: add_valve(shop.olga, "V-2")),
    )
    _ = shop.olga.send(
      Server.valves.update(shop.valve, calls.Edit.of(details_of("V-1"), details_of("V-1", 3.0)))
    )
    _ = shop.record(20, 2.5)

    tab = shop.olga.open_tab("/valves/{shop.valve}")
    expect cells(tab, 1) == ["Jan 20, 2027", "Jan 20, 2027", "Jan 10, 2027"]
    expect cells(tab, 5) == ["−0.50", "+0.00", "−0.50"]
      and cells(tab, 6) == ["Fail", "Pass", "Fail"]
  })
}

test "an old pass's report says so if the valve has failed since" with scenarios, test_tabs {
  play(() => {
    shop = open_shop()
    (failure, old_pass) = (shop.record(30, 1.0), shop.record(10, 3.0))
    tab = shop.olga.open_tab("/tests/{old_pass}")
    expect tab.texts(css(".replaced"))
      == ["This report has been replaced by the valve's test on Jan 30, 2027: Fail."]
    tab.click("the valve's test on Jan 30, 2027")
    expect tab.address() == "/tests/{failure}" and tab.count(css(".replaced")) == 0
  })
}

test "a report has its gauge's last good check before the test, and not since" with scenarios {
  play(() => {
    shop = open_shop()
    for count in [5, 10, 30] { _ = pass_gauge(shop.olga, shop.gauge, count) }
    expect shop.ann.send(Server.valve_tests.report(shop.record(20, 3.0))).gauge_checked_on
      == day(10)
    expect shop.ann.send(Server.valve_tests.report(shop.record(4, 3.0))).gauge_checked_on is none
  })
}

test "a recalled pass's report doesn't give the repair as its gauge's last good check"
    with scenarios {
  play(() => {
    shop = open_shop()
    _ = pass_gauge(shop.olga, shop.gauge, 10)
    number = shop.record(50, 2.1)
    failure = fail_gauge(shop.olga, shop.gauge, each(50, 40), 0.3)
    _ = pass_gauge(shop.olga, shop.gauge, 50)
    expect shop.verdict(number) is :recalled
    expect shop.ann.send(Server.reviews.of_check(failure))?.since == day(10)
    expect shop.ann.send(Server.valve_tests.report(number)).gauge_checked_on == day(10)
  })
}

test "a report has its note, names no failure as the gauge's check, and is replaced on its own day"
    with scenarios {
  play(() => {
    shop = open_shop()
    with_note = recording(shop.valve, shop.gauge, day(20), 3.0, note: "Seat cleaned")
    (first, second) = (shop.ann.send(with_note), shop.record(20, 1.0))
    _ = (pass_gauge(shop.olga, shop.gauge, 10), fail_gauge(shop.olga, shop.gauge, 15, 0.2))
    shown = shop.ann.send(Server.valve_tests.report(first))
    expect shown.note == "Seat cleaned" and shown.gauge_checked_on == day(10)
    expect shown.later_test?.number == second
    expect shop.ann.send(Server.valve_tests.report(second)).later_test is none
  })
}

test "each technician is offered the gauge that they themselves used last" with scenarios {
  play(() => {
    shop = open_shop()
    second = add_gauge(shop.olga, "G-2")
    _ = (shop.record(10, 3.0), shop.record(11, 3.0, gauge: second))
    expect shop.ann.send(Server.valve_tests.my_last_gauge()) == second
    expect joined("bo").send(Server.valve_tests.my_last_gauge()) is none
  })
}

test "a gauge that fails while the form is open is refused, and the reading stays"
    with scenarios, test_tabs {
  play(() => {
    shop = open_shop()
    _ = (shop.record(10, 3.0), add_gauge(shop.olga, "G-2"))
    tab = shop.ann.open_tab("/valves/{shop.valve}/record")
    expect tab.value("Gauge") == shop.gauge
    tab.type("Reading (psi)", "2.4")
    _ = fail_gauge(shop.olga, shop.gauge, 60, 0.2)
    tab.click("Record test")
    expect tab.has_text(css("form"), "That gauge had failed its check by then.")
    tab.type("Gauge", "G-2 (Never checked)")
    expect tab.has_text(css("form"), "This gauge has no good check in the last year.")
    tab.click("Record test")
    expect tab.is_visible("Pass") and cells(tab, 2) == ["2.40 psi"]
  })
}

test "a failed gauge takes late paperwork, and new tests once it's repaired" with scenarios {
  play(() => {
    shop = open_shop()
    _ = (fail_gauge(shop.olga, shop.gauge, 40, 0.5), pass_gauge(shop.olga, shop.gauge, 50))
    expect shop.verdict(shop.record(39, 2.5)) is :recalled
    expect shop.record(each(40, 49), 2.5) fails e and e.message.contains("had failed its check")
    expect shop.verdict(shop.record(50, 2.5)) is :passed
  })
}

test "a test needs a technician, a date that has come, and nothing retired"
    with scenarios, test_tabs {
  play(() => {
    shop = open_shop()
    call = recording(shop.valve, shop.gauge, day(60), 3.0)
    expect not shop.olga.open_tab("/valves/{shop.valve}").is_visible("Record a test")
    expect shop.olga.send(call) fails e and e.message == "Only technicians record tests."
    expect anonymous().send(call) fails e and e.kind is :signed_out
    expect shop.record(61, 3.0) fails e and e.message == "That date is in the future."

    shop.olga.send(Server.gauges.set_retired(shop.gauge, true))
    expect shop.ann.send(call) fails e and e.message == "The office has retired that gauge."
    shop.olga.send(Server.valves.set_retired(shop.valve, true))
    expect shop.ann.send(call) fails e and e.message == "The office has retired this valve."
    expect not shop.ann.open_tab("/valves/{shop.valve}").is_visible("Record a test")
  })
}

// The page's types can't hold the bad values, so these calls are written out.
fn status_of_recording(shop: Shop, date: Str, reading: Str) -> Int {
  entry = "\{\"gauge_id\":\"{shop.gauge}\",\"day\":\"{date}\"}"
  typed = "[\{\"part\":\"Reading\",\"psi\":{reading}}]"
  body = "\{\"valve_id\":\"{shop.valve}\",\"entry\":{entry},\"typed\":{typed}}"
  shop.ann.post("/_calls/valve_tests/record", body).status()
}

test "the server takes pressures from 0 to 200 in hundredths, and dates from 2000" with scenarios {
  play(() => {
    shop = open_shop()
    for reading in ["0", "2.01", "200"] {
      expect status_of_recording(shop, "2000-01-01", reading) == 200
    }

    for reading in ["-0.01", "1.999", "200.01"] {
      expect status_of_recording(shop, "2000-01-01", reading) == 400
    }

    expect status_of_recording(shop, "1999-12-31", "2") == 400
    expect shop.ann.send(Server.valve_tests.of_valve(shop.valve)).size == 3
  })
}

test "a test is saved once whatever the network does, and lasts through a restart"
    with scenarios, test_tabs {
  play(() => {
    shop = open_shop()
    tab = shop.ann.open_tab("/valves/{shop.valve}/record")
    tab.type("Reading (psi)", "2.4")
    tab.type("Gauge", "G-1 (Never checked)")
    tab.set_network(each(:lost_request(1), :lost_reply(1), :repeat(5s)))
    tab.click("Record test")
    wait(45s)
    kill()
    start([])
    expect shop.ann.send(Server.valve_tests.of_valve(shop.valve)).map(it => it.number) == [1]
    expect tab.address() == "/tests/1" and shop.record(60, 3.0) == 2
  })
}
