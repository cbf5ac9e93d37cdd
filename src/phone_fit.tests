// The longest texts that can be typed have to fit on a phone.
import test_tabs { css }
import server/scenarios
import ./main { play }
import ./testing/office { Office, open_office }
import ./testing/requests { add_gauge, add_valve }
import ./testing/screens { expect_to_fit }

const widest_serial: Text = "W".repeat(40)

// Valve A, its customer and gauge G are replaced by ones that are named with the widest serial
// number.
fn wide_office() -> Office {
  office = open_office()
  (g, a) = (add_gauge(office.olga, widest_serial), add_valve(office.olga, widest_serial))
  Office { ..office, g, a }
}

test "a valve, a gauge and a report show a long serial number whole" with scenarios, test_tabs {
  play(() => {
    office = wide_office()
    (number, tab) = (office.record(office.a, office.g, "08-20", 5.1), office.ann.open_tab("/"))
    tab.resize(390, 800)
    for path in ["/valves/{office.a}", "/gauges/{office.g}", "/tests/{number}"] {
      tab.visit(path)
      expect tab.has_text(css("main"), widest_serial)
      expect_to_fit(tab)
    }
  })
}

test "no screen or dialog that names a valve or a gauge runs off a phone"
    with scenarios, test_tabs {
  set_time_limit(2m)
  play(() => {
    office = wide_office()
    (number, failure) =
      (office.record(office.a, office.g, "08-20", 5.1), office.check(office.g, "09-19", error: 0.3))
    (valve, gauge) = ("/valves/{office.a}", "/gauges/{office.g}")
    tab = office.olga.open_tab("/")
    tab.resize(390, 800)
    for path in [
      "{valve}/record",
      "/checks/{failure}",
      "/tests/{number}",
      "/",
      "/gauges",
      "/valves",
      "/retests",
      "/tests",
    ] {
      tab.visit(path)
      expect_to_fit(tab)
    }

    for (path, button) in [
      (copy valve, "Edit"),
      (copy gauge, "Edit"),
      (copy gauge, "Record a check"),
    ] {
      tab.visit(path)
      tab.click(button)
      expect tab.has_text(css("dialog[open] h2"), widest_serial)
      expect_to_fit(tab)
      tab.click("Cancel")
    }
  })
}
