import test_tabs { BrowserTab, css }
import server/scenarios { TestClient, becomes_true }
import ./main { play }
import ./testing/requests { add_gauge }
import ./testing/samples { day }
import ./testing/screens { warns_of_good_check }
import ./testing/users { invited, joined }

// A scene starts on day 60, which is March 1, 2027.
pub fn pass_gauge(office: TestClient, gauge_id: Str, count: Int) -> Int {
  office.send(Server.checks.record(gauge_id, NewCheck {
    day: day(count),
    result: :good,
    error: none,
  }))
}

pub fn fail_gauge(office: TestClient, gauge_id: Str, count: Int, error: Pressure) -> Int {
  office.send(Server.checks.record(gauge_id, NewCheck { day: day(count), result: :failed, error }))
}

fn gauge_facts(tab: BrowserTab) -> List<Text> {
  tab.texts(css(".facts dd")).filter(it => it != "See its tests")
}

test "the office records a good check and a failure, and withdraws that" with scenarios, test_tabs {
  play(() => {
    (olga, _) = invited("olga", :office)
    tab = olga.open_tab("/gauges/{add_gauge(olga, "G-1")}")
    tab.click("Record a check")
    tab.click("Good")
    tab.type("Date of the check", "2027-01-10")
    tab.click("Record check")
    expect gauge_facts(tab) == ["Accurate", "Jan 10, 2027", "Jan 10, 2028"]

    tab.click("Record a check")
    tab.click("Failed")
    tab.click("Record check")
    expect tab.is_visible("Enter how far off the gauge was.")
    tab.type("Error found (psi)", "0.4")
    tab.click("Record check")
    expect tab.is_visible("Gauge G-1 failed its check") and tab.is_visible("0.40 psi")
    tab.click("G-1")
    expect gauge_facts(tab) == ["Failed, don't use", "Mar 1, 2027", "—"]
    expect tab.texts(css(".checks .badge")) == ["Failed, off by 0.40 psi", "Good"]

    tab.click("Mar 1, 2027")
    tab.click("Withdraw")
    tab.type("Reason", "Wrong gauge")
    tab.click("Withdraw check")
    expect tab.has_text(css(".alert"), "olga withdrew this on Mar 1, 2027")
    expect tab.has_text(css(".alert"), "“Wrong gauge”")
    tab.click("G-1")
    expect gauge_facts(tab) == ["Accurate", "Jan 10, 2027", "Jan 10, 2028"]
    expect tab.texts(css(".checks .badge")) == ["Withdrawn", "Good"]
  })
}

test "each gauge shows its own checks, and the dates that follow from them"
    with scenarios, test_tabs {
  play(() => {
    (olga, _) = invited("olga", :office)
    (first, second) = (add_gauge(olga, "G-1"), add_gauge(olga, "G-2"))
    _ = (
      pass_gauge(olga, first, 10),
      pass_gauge(olga, first, -400),
      fail_gauge(olga, second, 20, 0.3),
    )
    tab = olga.open_tab("/gauges")
    expect gauge_facts(tab) == ["Jan 10, 2027", "Jan 10, 2028", "Jan 20, 2027", "—"]
    expect tab.texts(css(".card .badge")) == ["Accurate", "Failed, don't use"]
    tab.click("Gauge G-1")
    expect tab.texts(css(".checks a")) == ["Jan 10, 2027", "Nov 26, 2025"]
  })
}

test "the form warns of a good check on a failure's day, if it's that gauge's and it counts"
    with scenarios, test_tabs {
  play(() => {
    (olga, _) = invited("olga", :office)
    (gauge, other) = (add_gauge(olga, "G-1"), add_gauge(olga, "G-2"))
    olga.send(Server.checks.withdraw(pass_gauge(olga, gauge, 10), "Wrong gauge"))
    _ = (pass_gauge(olga, other, 11), fail_gauge(olga, gauge, 12, 0.3), pass_gauge(olga, gauge, 13))
    tab = olga.open_tab("/gauges/{gauge}")
    tab.click("Record a check")
    tab.click("Failed")
    for date in ["2027-01-10", "2027-01-11", "2027-01-12", "2027-01-14"] {
      tab.type("Date of the check", date)
      expect not warns_of_good_check(tab)
    }

    // It doesn't wait for the error to be typed.
    tab.type("Date of the check", "2027-01-13")
    expect warns_of_good_check(tab)
    tab.click("Good")
    expect not warns_of_good_check(tab)
  })
}

test "the form warns of a good check that's recorded while it's open" with scenarios, test_tabs {
  play(() => {
    (olga, _) = invited("olga", :office)
    gauge = add_gauge(olga, "G-1")
    tab = olga.open_tab("/gauges/{gauge}")
    tab.click("Record a check")
    tab.click("Failed")
    expect not warns_of_good_check(tab)
    _ = pass_gauge(invited("omar", :office).0, gauge, 60)
    expect becomes_true(15s, () => warns_of_good_check(tab))
  })
}

test "a technician can't record or withdraw a check" with scenarios, test_tabs {
  play(() => {
    ((olga, _), ann) = (invited("olga", :office), joined("ann"))
    gauge = add_gauge(olga, "G-1")
    failure = fail_gauge(olga, gauge, 50, 0.4)
    expect not ann.open_tab("/gauges/{gauge}").is_visible("Record a check")
    expect not ann.open_tab("/checks/{failure}").is_visible("Withdraw")
    expect pass_gauge(ann, gauge, 55) fails e
      and e.message == "Only the office records gauge checks."
    expect ann.send(Server.checks.withdraw(failure, "It's fine")) fails e and e.kind is :forbidden
  })
}

test "a check needs a real gauge and a date that has come, and is withdrawn once" with scenarios {
  play(() => {
    (olga, _) = invited("olga", :office)
    gauge = add_gauge(olga, "G-1")
    expect pass_gauge(olga, "other", 60) fails e and e.message == "There's no such gauge."
    expect pass_gauge(olga, gauge, 61) fails e and e.message == "That date is in the future."

    withdrawing = Server.checks.withdraw(pass_gauge(olga, gauge, 60), "Wrong gauge")
    olga.send(withdrawing)
    expect olga.send(withdrawing) fails e and e.message == "That check has already been withdrawn."
  })
}
