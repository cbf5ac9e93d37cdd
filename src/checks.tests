import test_tabs { BrowserTab, css }
import server/scenarios { becomes_true }
import ./main { play }
import ./testing/office { after_july, july_pass, open_office }
import ./testing/requests { checking, correcting }
import ./testing/screens { warns_of_good_check }
import ./testing/users { invited }

fn gauge_facts(tab: BrowserTab) -> List<Text> {
  tab.texts(css(".facts dd")).filter(it => it != "See its tests")
}

test "the office records a good check and a failure, and withdraws that" with scenarios, test_tabs {
  play(() => {
    office = open_office()
    tab = office.olga.open_tab("/gauges/{office.g}")
    tab.click("Record a check")
    tab.click("Good")
    tab.type("Date of the check", "2026-08-10")
    tab.click("Record check")
    expect gauge_facts(tab) == ["Accurate", "Aug 10, 2026", "Aug 10, 2027"]

    tab.click("Record a check")
    tab.click("Failed")
    tab.click("Record check")
    expect tab.is_visible("Enter how far off the gauge was.")
    tab.type("Error found (psi)", "0.4")
    tab.click("Record check")
    expect tab.is_visible("Gauge G failed its check") and tab.is_visible("0.40 psi")
    tab.click("G")
    expect gauge_facts(tab) == ["Failed, don't use", "Oct 1, 2026", "—"]
    expect tab.texts(css(".checks .badge")) == ["Failed, off by 0.40 psi", "Good"]

    tab.click("Oct 1, 2026")
    tab.click("Withdraw")
    tab.type("Reason", "Wrong gauge")
    tab.click("Withdraw check")
    expect tab.has_text(css(".alert"), "olga withdrew this on Oct 1, 2026")
    expect tab.has_text(css(".alert"), "“Wrong gauge”")
    tab.click("G")
    expect gauge_facts(tab) == ["Accurate", "Aug 10, 2026", "Aug 10, 2027"]
    expect tab.texts(css(".checks .badge")) == ["Withdrawn", "Good"]
  })
}

test "an error on a good check is shown, but recalls and locks nothing" with scenarios, test_tabs {
  play(() => {
    office = after_july()
    tab = office.olga.open_tab("/gauges/{office.g}")
    tab.click("Record a check")
    tab.click("Good")
    tab.type("Date of the check", "2026-09-01")
    tab.type("Error found (psi)", "0.50")
    tab.click("Record check")
    expect tab.texts(css(".checks .badge")) == ["Good, within 0.50 psi", "Good"]
    expect office.verdict(july_pass) is :passed and office.retest_list().is_empty()

    office.ann.send(correcting(july_pass, 5.2, 5.4))
    expect office.report(july_pass).test.reading == 5.4
  })
}

test "each gauge shows its own checks, and the dates that follow from them"
    with scenarios, test_tabs {
  play(() => {
    office = open_office()
    _ = (
      office.check(office.g, "08-10"),
      office.check(office.g, "2025-06-28"),
      office.check(office.h, "08-20", error: 0.3),
    )
    tab = office.olga.open_tab("/gauges")
    expect gauge_facts(tab) == ["Aug 10, 2026", "Aug 10, 2027", "Aug 20, 2026", "—"]
    expect tab.texts(css(".card .badge")) == ["Accurate", "Failed, don't use"]
    tab.click("Gauge G")
    expect tab.texts(css(".checks a")) == ["Aug 10, 2026", "Jun 28, 2025"]
  })
}

test "the form warns of a good check on a failure's day, if it's that gauge's and it counts"
    with scenarios, test_tabs {
  play(() => {
    office = open_office()
    office.olga.send(Server.checks.withdraw(office.check(office.g, "08-10"), "Wrong gauge"))
    _ = (
      office.check(office.h, "08-11"),
      office.check(office.g, "08-12", error: 0.3),
      office.check(office.g, "08-13"),
    )
    tab = office.olga.open_tab("/gauges/{office.g}")
    tab.click("Record a check")
    tab.click("Failed")
    for on in ["2026-08-10", "2026-08-11", "2026-08-12", "2026-08-14"] {
      tab.type("Date of the check", on)
      expect not warns_of_good_check(tab)
    }

    // It doesn't wait for the error to be typed.
    tab.type("Date of the check", "2026-08-13")
    expect warns_of_good_check(tab)
    tab.click("Good")
    expect not warns_of_good_check(tab)
  })
}

test "the form warns of a good check that's recorded while it's open" with scenarios, test_tabs {
  play(() => {
    office = open_office()
    tab = office.olga.open_tab("/gauges/{office.g}")
    tab.click("Record a check")
    tab.click("Failed")
    expect not warns_of_good_check(tab)
    _ = invited("omar", :office).0.send(checking(office.g, "10-01"))
    expect becomes_true(15s, () => warns_of_good_check(tab))
  })
}

test "a technician can't record or withdraw a check" with scenarios, test_tabs {
  play(() => {
    office = open_office()
    failure = office.check(office.g, "09-19", error: 0.4)
    expect not office.ann.open_tab("/gauges/{office.g}").is_visible("Record a check")
    expect not office.ann.open_tab("/checks/{failure}").is_visible("Withdraw")
    expect office.ann.send(checking(office.g, "09-24")) fails e
      and e.message == "Only the office records gauge checks."
    expect office.ann.send(Server.checks.withdraw(failure, "It's fine")) fails e
      and e.kind is :forbidden
  })
}

test "a check needs a real gauge and a date that has come, and is withdrawn once" with scenarios {
  play(() => {
    office = open_office()
    expect office.check("other", "10-01") fails e and e.message == "There's no such gauge."
    expect office.check(office.g, "10-02") fails e and e.message == "That date is in the future."

    withdrawing = Server.checks.withdraw(office.check(office.g, "10-01"), "Wrong gauge")
    office.olga.send(withdrawing)
    expect office.olga.send(withdrawing) fails e
      and e.message == "That check has already been withdrawn."
  })
}
