import calls
import test_tabs { css, open_blank_tab }
import server/scenarios { anonymous, kill, start, wait }
import ./gauges
import ./main { play }
import ./valves
import ./testing/office { Office, open_office }
import ./testing/requests { recording }
import ./testing/screens { cells }
import ./testing/users { joined }

test "a technician records a test, and gets its report" with scenarios, test_tabs {
  play(() => {
    office = open_office()
    _ = office.check(office.g, "08-10")
    tab = office.ann.open_tab("/valves/{office.a}")
    tab.click("Record a test")
    tab.type("Reading (psi)", "4.9")
    expect tab.is_visible("Fails, 0.10 psi below the minimum.")
    tab.type("Reading (psi)", "24")
    expect tab.has_text(css(".hint"), "Check the decimal point.")
    tab.type("Reading (psi)", "5.4")
    expect tab.is_visible("Passes, with a margin of 0.40 psi.")
    tab.type("Gauge", "G")
    tab.click("Record test")

    expect tab.texts(css(".outcome strong, .outcome p")) == ["Pass", "Good through Oct 1, 2027."]
    expect tab.texts(css(".stats dd")) == ["5.40 psi", "5.00 psi", "+0.40 psi"]
    expect tab.texts(css(".facts dd"))[..4] == ["Oct 1, 2026", "ann", "G", "Aug 10, 2026"]
  })
}

test "a blank or unreadable reading is refused, and what was typed lasts through a reload"
    with scenarios, test_tabs {
  play(() => {
    office = open_office()
    tab = office.ann.open_tab("/valves/{office.a}/record")
    tab.type("Gauge", "G (Never checked)")
    tab.click("Record test")
    expect tab.has_text(css("form"), "Enter a reading for Reading.")
    tab.type("Reading (psi)", "201")
    tab.click("Record test")
    expect tab.is_visible("Enter a pressure from 0 to 200 psi.")
    tab.type("Reading (psi)", "5.4")
    tab.reload()
    expect tab.value("Reading (psi)") == "5.4"
      and tab.is_visible("Passes, with a margin of 0.40 psi.")
  })
}

test "a reading is judged as it's typed, even where decimals have a comma"
    with scenarios, test_tabs {
  play(() => {
    office = open_office()
    _ = office.ann.open_tab("/", browser: "phone")
    tab = open_blank_tab(browser: "phone")
    tab.set_language("de")
    tab.visit("/valves/{office.a}/record")
    tab.type("Reading (psi)", "5,4")
    expect tab.is_visible("Passes, with a margin of 0.40 psi.")
  })
}

test "each technician is offered the gauge that they themselves used last" with scenarios {
  play(() => {
    office = open_office()
    _ = office.record(office.a, office.g, "08-10", 6.0)
    _ = office.record(office.a, office.h, "08-11", 6.0)
    expect office.ann.send(Server.valve_tests.my_last_gauge()) == office.h
    expect joined("bo").send(Server.valve_tests.my_last_gauge()) is none
  })
}

test "a gauge that fails while the form is open is refused, and the reading stays"
    with scenarios, test_tabs {
  play(() => {
    office = open_office()
    _ = office.record(office.a, office.g, "08-10", 6.0)
    tab = office.ann.open_tab("/valves/{office.a}/record")
    expect tab.value("Gauge") == office.g
    tab.type("Reading (psi)", "5.4")
    _ = office.check(office.g, "10-01", error: 0.2)
    tab.click("Record test")
    expect tab.has_text(css("form"), "That gauge had failed its check by then.")
    tab.type("Gauge", "H (Never checked)")
    expect tab.has_text(css("form"), "This gauge has no good check in the last year.")
    tab.click("Record test")
    expect tab.is_visible("Pass") and cells(tab, 2) == ["5.40 psi"]
  })
}

test "a failed gauge takes paperwork from before, and new tests once it's repaired" with scenarios {
  play(() => {
    office = open_office()
    _ = (office.check(office.g, "09-09", error: 0.5), office.check(office.g, "09-19"))
    expect office.verdict(office.record(office.a, office.g, "09-08", 5.5)) is :recalled
    expect office.record(office.a, office.g, each("09-09", "09-18"), 5.5) fails e
      and e.message.contains("had failed its check")
    expect office.verdict(office.record(office.a, office.g, "09-19", 5.5)) is :passed
  })
}

test "a test needs a technician, a date that has come, and nothing retired"
    with scenarios, test_tabs {
  play(() => {
    office = open_office()
    call = recording(office.a, office.g, "10-01", 6.0)
    expect not office.olga.open_tab("/valves/{office.a}").is_visible("Record a test")
    expect office.olga.send(call) fails e and e.message == "Only technicians record tests."
    expect anonymous().send(call) fails e and e.kind is :signed_out
    expect office.record(office.a, office.g, "10-02", 6.0) fails e
      and e.message == "That date is in the future."

    office.olga.send(Server.gauges.set_retired(office.g, true))
    expect office.ann.send(call) fails e and e.message == "The office has retired that gauge."
    office.olga.send(Server.valves.set_retired(office.a, true))
    expect office.ann.send(call) fails e and e.message == "The office has retired this valve."
    expect not office.ann.open_tab("/valves/{office.a}").is_visible("Record a test")
  })
}

// The page's types can't hold the bad values, so these calls are written out.
fn status_of_recording(office: Office, on: Str, reading: Str) -> Int {
  entry = "\{\"gauge_id\":\"{office.g}\",\"day\":\"{on}\"}"
  typed = "[\{\"part\":\"Reading\",\"psi\":{reading}}]"
  body = "\{\"valve_id\":\"{office.a}\",\"entry\":{entry},\"typed\":{typed}}"
  office.ann.post("/_calls/valve_tests/record", body).status()
}

test "the server takes pressures from 0 to 200 in hundredths, and dates from 2000" with scenarios {
  play(() => {
    office = open_office()
    for reading in ["0", "2.01", "200"] {
      expect status_of_recording(office, "2000-01-01", reading) == 200
    }

    for reading in ["-0.01", "1.999", "200.01"] {
      expect status_of_recording(office, "2000-01-01", reading) == 400
    }

    expect status_of_recording(office, "1999-12-31", "2") == 400
    expect office.ann.send(Server.valve_tests.of_valve(office.a)).size == 3
  })
}

test "a test is saved once whatever the network does, and lasts through a restart"
    with scenarios, test_tabs {
  play(() => {
    office = open_office()
    tab = office.ann.open_tab("/valves/{office.a}/record")
    tab.type("Reading (psi)", "5.4")
    tab.type("Gauge", "G (Never checked)")
    tab.set_network(each(:lost_request(1), :lost_reply(1), :repeat(5s)))
    tab.click("Record test")
    wait(45s)
    kill()
    start([])
    expect office.ann.send(Server.valve_tests.of_valve(office.a)).map(it => it.number) == [1]
    expect tab.address() == "/tests/1" and office.record(office.a, office.g, "10-01", 6.0) == 2
  })
}
