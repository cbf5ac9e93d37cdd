// What can and can't be done to a valve once its gauge has failed. Each scene starts from `recall`.
import test_tabs { css }
import server/scenarios { TestClient, kill, move_clock, start }
import ../share/pressure { Pressure }
import ../share/results { Status, Verdict }
import ./account
import ./checks { NewCheck }
import ./gauges
import ./main { play, set_today }
import ./retests
import ./valve_tests
import ./valves
import ./testing/requests { add_gauge, add_valve, correcting, recording, withdrawing }
import ./testing/samples { date }
import ./testing/users { invited, joined, signed_in }

fn record(by: TestClient, valve: Str, gauge_id: Str, on: Str, reading: Pressure) -> Int {
  by.send(recording(valve, gauge_id, date(on), reading))
}

// The check is a good one unless it has an error.
pub fn check(by: TestClient, gauge: Str, on: Str, error: Pressure? = none) -> Int {
  entry = NewCheck { day: date(on), result: if error is none { :good } else { :failed }, error }
  by.send(Server.checks.record(gauge, entry))
}

data Recall {
  olga: TestClient,
  ann: TestClient,
  bo: TestClient,
  a: Text,
  b: Text,
  g: Text,
  h: Text,
  recalled: Int,
  failure: Int,
}

// It's October 1, and gauges G and H had good checks on June 1. Ann read 2.10 on valve A with G on
// July 1, and G failed on September 1 by 0.30. Valve B has never been tested. Each minimum is 2.
fn recall() -> Recall {
  set_today("10-01")
  ((olga, _), ann, bo) = (invited("olga", :office), joined("ann"), joined("bo"))
  (a, b) = (add_valve(olga, "A"), add_valve(olga, "B"))
  (g, h) = (add_gauge(olga, "G"), add_gauge(olga, "H"))
  _ = (check(olga, g, "06-01"), check(olga, h, "06-01"))
  (recalled, failure) = (record(ann, a, g, "07-01", 2.1), check(olga, g, "09-01", error: 0.3))
  shop = Recall { olga, ann, bo, a, b, g, h, recalled, failure }
  expect shop.olga.send(Server.account.today()) == date("10-01") and shop.retest_list() == ["A"]
  shop
}

fn Recall.retest_list(self) -> List<Text> {
  @olga.send(Server.retests.list()).map(it => it.test.valve)
}

fn Recall.status(self, valve: Str) -> Status { @olga.send(Server.valves.one(valve)).status }

fn Recall.verdict(self, number: Int) -> Verdict {
  @olga.send(Server.valve_tests.report(number)).test.verdict
}

// ## Late passes

pub const retest_first =
  "This valve needs a retest with a sound gauge. This paperwork can be entered afterwards."

test "nobody's late pass with the failed gauge takes a valve off the list" with scenarios {
  play(() => {
    shop = recall()
    (on, reading): (Str, Pressure) = (each("07-01", "08-31"), each(3.0, 2.0))
    for by in [copy shop.ann, copy shop.bo, signed_in("admin")] {
      expect record(by, shop.a, shop.g, on, reading) fails e and e.message == retest_first
    }

    expect shop.retest_list() == ["A"]
    expect shop.olga.send(Server.valve_tests.of_valve(shop.a)).size == 1
  })
}

test "a late pass is saved if it isn't the latest, or its valve isn't recalled or failed"
    with scenarios {
  play(() => {
    shop = recall()
    _ = record(shop.bo, shop.a, shop.g, "06-15", 3.0)
    expect shop.verdict(record(shop.bo, shop.b, shop.g, "08-31", 3.0)) is :stands
    expect shop.status(shop.b) is :in_date and shop.retest_list() == ["A"]
  })
}

test "lowering a recalled pass to a failure doesn't let a late pass in" with scenarios {
  play(() => {
    shop = recall()
    shop.ann.send(correcting(shop.recalled, 2.1, 1.99))
    expect record(shop.ann, shop.a, shop.g, "08-31", 3.0) fails e and e.message == retest_first
  })
}

test "a failed valve takes a late pass only once it has been retested" with scenarios {
  play(() => {
    shop = recall()
    _ = record(shop.bo, shop.a, shop.g, "08-01", 1.5)
    expect shop.status(shop.a) is :failed
    expect record(shop.bo, shop.a, shop.g, "08-02", 3.0) fails e and e.message == retest_first
    _ = record(shop.bo, shop.a, shop.h, "09-02", 2.1)
    expect shop.status(shop.a) is :in_date
    expect shop.verdict(record(shop.bo, shop.a, shop.g, "08-02", 3.0)) is :stands
  })
}

test "a gauge that's repaired on the day it failed can retest a valve that day" with scenarios {
  play(() => {
    shop = recall()
    _ = check(shop.olga, shop.g, "09-01")
    expect record(shop.ann, shop.a, shop.g, "08-31", 3.0) fails e and e.message == retest_first
    expect shop.verdict(record(shop.ann, shop.a, shop.g, "09-01", 3.0)) is :stands
    expect shop.retest_list().is_empty()
  })
}

test "another gauge's late pass waits just if that gauge's own failure reexamines it"
    with scenarios {
  play(() => {
    shop = recall()
    _ = (check(shop.olga, shop.h, "08-01"), check(shop.olga, shop.h, "09-20", error: 0.1))
    expect record(shop.bo, shop.a, shop.h, "08-01", 3.0) fails e and e.message == retest_first
    expect shop.verdict(record(shop.bo, shop.a, shop.h, "07-31", 3.0)) is :passed
  })
}

test "the form says that a late pass has to wait, and then takes the retest"
    with scenarios, test_tabs {
  play(() => {
    shop = recall()
    tab = shop.bo.open_tab("/valves/{shop.a}/record")
    tab.type("Reading (psi)", "3.00")
    tab.type("Gauge", "G (Failed, don't use)")
    tab.type("Date of the test", "2026-08-31")
    tab.click("Record test")
    expect tab.has_text(css("form"), retest_first)
    tab.type("Gauge", "H")
    tab.type("Date of the test", "2026-10-01")
    tab.click("Record test")
    expect tab.is_visible("Pass") and shop.retest_list().is_empty()
  })
}

// ## Withdrawn failures

const record_again = "The office can withdraw the test, so that it can be recorded again."

fn Recall.withdraw_failure(self) { @olga.send(Server.checks.withdraw(@failure, "Mistyped")) }

test "withdrawing a failure restores its passes, and keeps them locked" with scenarios {
  play(() => {
    shop = recall()
    shop.withdraw_failure()
    expect shop.status(shop.a) is :in_date
    for call in [correcting(shop.recalled, 2.1, 3.0), withdrawing(shop.recalled)] {
      expect shop.ann.send(call) fails e
        and e.message.contains(record_again)
        and not e.message.contains("fail")
    }

    shop.ann.send(correcting(shop.recalled, 2.1, 2.05))
    shop.ann.send(correcting(record(shop.ann, shop.b, shop.g, "08-01", 2.1), 2.1, 2.5))
    _ = check(shop.olga, shop.g, "09-01", error: 0.4)
    expect shop.retest_list() == ["A"]
  })
}

test "a correction says how to get past a withdrawn failure's lock, and that works"
    with scenarios, test_tabs {
  play(() => {
    shop = recall()
    shop.withdraw_failure()
    tab = shop.ann.open_tab("/tests/{shop.recalled}")
    expect not tab.is_visible("Withdraw")
    tab.click("Correct the readings")
    expect tab.has_text(css("form"), record_again) and not tab.screen().contains("fail")

    each(shop.olga, signed_in("admin")).send(withdrawing(shop.recalled))
    expect shop.verdict(record(shop.ann, shop.a, shop.g, "07-01", 3.0)) is :passed
  })
}

test "the office is told that a failure's tests stay locked, before withdrawing it"
    with scenarios, test_tabs {
  play(() => {
    shop = recall()
    number = each(shop.failure, check(shop.olga, shop.h, "09-01"))
    tab = shop.olga.open_tab("/checks/{number}")
    tab.click("Withdraw")
    expect tab.has_text(css("form"), "stay locked") == (number == shop.failure)
  })
}

test "a failure that's entered again is the reason for the lock" with scenarios {
  play(() => {
    shop = recall()
    shop.withdraw_failure()
    _ = check(shop.olga, shop.g, "09-01", error: 0.4)
    expect shop.ann.send(correcting(shop.recalled, 2.1, 3.0)) fails e
      and e.message
        == "Its gauge has failed, so its readings can only be lowered, and no blank can be filled."
  })
}

test "a withdrawn failure locks just what was recorded before, whatever the server's clock does"
    with scenarios {
  play(() => {
    (shop, admin, step) = (recall(), signed_in("admin"), each(0s, -30s, -1h))
    earlier = record(admin, shop.b, shop.g, "08-01", 2.1)
    move_clock(step)
    shop.withdraw_failure()
    move_clock(step)
    later = record(admin, shop.b, shop.g, "08-01", 2.1)
    kill()
    start([])
    expect admin.send(correcting(earlier, 2.1, 3.0)) fails e and e.message.contains(record_again)
    admin.send(correcting(later, 2.1, 3.0))
  })
}

// ## Failing readings

test "a gauge that's out of use can fail a valve, but not pass it" with scenarios, test_tabs {
  play(() => {
    shop = recall()
    _ = record(shop.ann, shop.b, shop.h, "07-01", 3.0)
    tab = shop.ann.open_tab("/valves/{shop.b}/record")
    tab.type("Reading (psi)", "2.00")
    tab.type("Gauge", "G (Failed, don't use)")
    tab.type("Date of the test", each("2026-09-02", "2026-09-01"))
    tab.click("Record test")
    expect tab.has_text(css("form"), "That gauge had failed its check by then.")
    tab.type("Reading (psi)", "1.99")
    tab.click("Record test")
    expect tab.is_visible("Fail") and tab.is_visible("1.99 psi")
    expect shop.status(shop.b) is :failed and shop.retest_list() == ["A"]
    tab.visit("/gauges/{shop.g}")
    expect tab.is_visible("Failed, don't use")

    number = shop.ann.send(Server.valve_tests.of_valve(shop.b))[0].number
    for call in [correcting(number, 1.99, 3.0), withdrawing(number)] {
      expect shop.ann.send(call) fails e and e.message.starts_with("Its gauge has failed")
    }

    shop.olga.send(Server.gauges.set_retired(shop.g, true))
    expect record(shop.ann, shop.b, shop.g, "09-02", 1.99) fails e
      and e.message == "The office has retired that gauge."
  })
}

test "a failing reading is one below its own valve's minimum, and a retired valve takes none"
    with scenarios {
  play(() => {
    shop = recall()
    (low, high) = (add_valve(shop.olga, "Low", 1.0), add_valve(shop.olga, "High", 5.0))
    expect record(shop.ann, low, shop.g, "09-02", 1.2) fails e and e.message.contains("had failed")
    expect shop.verdict(record(shop.ann, high, shop.g, "09-02", 4.99)) is :failed
    shop.olga.send(Server.valves.set_retired(high, true))
    expect record(shop.ann, high, shop.g, "09-02", 1.2) fails e
      and e.message == "The office has retired this valve."
  })
}
