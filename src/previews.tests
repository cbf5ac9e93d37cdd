import random
import test_tabs { BrowserTab, css }
import server/scenarios { becomes_true, wait }
import ../share/pressure { Pressure }
import ./checks
import ./main { play }
import ./valves
import ./testing/histories { busy_office }
import ./testing/office { Office, after_july, after_september }
import ./testing/samples { date, pick }

// ## A failure

test "the office is told what a failure would do before recording it" with scenarios, test_tabs {
  play(() => {
    office = busy_office()
    tab = office.olga.open_tab("/gauges/{office.g}")
    tab.click("Record a check")
    tab.click("Failed")
    tab.type("Error found (psi)", "0.05")
    expect becomes_true(
      5s,
      () => tab.is_visible("This reexamines 5 tests, and leaves 1 valve to retest."),
    )
    tab.type("Error found (psi)", "0.3")
    expect becomes_true(
      5s,
      () => tab.is_visible("This reexamines 5 tests, and leaves 2 valves to retest."),
    )
    expect office.status(office.a) is :in_date
    expect office.ann.send(Server.reviews.preview(office.g, date("10-01"), 0.3)) fails e
      and e.kind is :forbidden
  })
}

// ## A good check

// G has failed, and recalled A's pass of July 1 and B's of August 10. C's stands.
fn two_to_retest() -> Office {
  office = after_september()
  _ = (
    office.record(office.b, office.g, "08-10", 5.1),
    office.record(office.c, office.g, "07-01", 9.0),
  )
  expect office.retest_list() == ["A", "B"]
  office
}

fn open_good_check(office: Office, gauge: Str) -> BrowserTab {
  tab = office.olga.open_tab("/gauges/{gauge}")
  tab.click("Record a check")
  tab.click("Good")
  tab
}

fn warnings(tab: BrowserTab) -> List<Text> {
  wait(1s)
  tab.texts(css("form .alert"))
}

fn warnings_for(tab: BrowserTab, month_and_day: Str) -> List<Text> {
  tab.type("Date of the check", "2026-{month_and_day}")
  warnings(tab)
}

fn warning_of(valves: Str) -> List<Text> {
  ["Saving this would take {valves} off the retest list. Check the date and the gauge."]
}

test "the form counts the valves that a good check would clear, and still saves it"
    with scenarios, test_tabs {
  play(() => {
    office = two_to_retest()
    expect warnings_for(open_good_check(office, office.h), "08-11") == []

    tab = open_good_check(office, office.g)
    for day in ["07-02", "08-10"] { expect warnings_for(tab, day) == warning_of("1 valve") }
    expect warnings_for(tab, "08-11") == warning_of("2 valves")
    for day in ["07-01", "09-01", "09-05"] { expect warnings_for(tab, day) == [] }

    expect warnings_for(tab, "08-05") == warning_of("1 valve")
    tab.click("Record check")
    expect office.retest_list() == ["B"]
  })
}

test "only the office is given the count" with scenarios {
  play(() => {
    office = two_to_retest()
    expect office.ann.send(Server.reviews.preview_good(office.g, date("08-11"))) fails e
      and e.kind is :forbidden
  })
}

test "the count follows a retest, and goes with the date or the result" with scenarios, test_tabs {
  play(() => {
    office = two_to_retest()
    tab = open_good_check(office, office.g)
    expect warnings_for(tab, "08-11") == warning_of("2 valves")
    _ = office.record(office.b, office.h, "10-01", 9.0)
    wait(5s)
    expect warnings(tab) == warning_of("1 valve")

    tab.type("Date of the check", "")
    expect warnings(tab) == []
    tab.click("Failed")
    expect warnings_for(tab, "08-11") == []
    tab.type("Error found (psi)", "0.3")
    expect warnings(tab) == ["This reexamines 3 tests, and leaves 1 valve to retest."]
  })
}

// The days are few, so that a test, a failure and the good check often share one.
const days: List<Text> = ["07-01", "08-01", "09-01", "09-05", "10-01"]

test "whatever is saved already, the form warns of just as many valves as then leave the list" (
  seed: u64,
) with scenarios, test_tabs {
  set_time_limit(5m)
  play(() => {
    office = after_july()
    var rng = random.new(seed)
    (valves, gauges) =
      ([copy office.a, copy office.b, copy office.c], [copy office.g, copy office.g, copy office.h])
    for _ in 0..5 {
      _ = office.record(
        pick(edit rng, valves),
        pick(edit rng, gauges),
        pick(edit rng, days),
        pick(edit rng, [5.1, 5.1, 5.3]),
      )
    }

    for _ in 0..3 {
      error: Pressure = pick(edit rng, [0.1, 0.3, 0.3])
      failure = office.check(pick(edit rng, gauges), pick(edit rng, days), error: error)
      if rng.below(5) == 0 {
        office.olga.send(Server.checks.withdraw(failure, "Wrong gauge"))
      }
    }

    office.olga.send(Server.valves.set_retired(office.c, rng.below(3) == 0))
    for _ in 0..3 {
      (before, tab) = (office.retest_list(), open_good_check(office, pick(edit rng, gauges)))
      shown = warnings_for(tab, pick(edit rng, days))
      tab.click("Record check")
      after = office.retest_list()
      left = before.count(valve => not after.has(valve))
      expect shown == if left == 0 { [] } else { warning_of(left.with_noun("valve", "valves")) }
    }
  })
}
