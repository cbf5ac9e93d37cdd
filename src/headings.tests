// The longest texts that can be typed have to fit on a phone.
import test_tabs { css }
import server/scenarios
import ./checks { fail_gauge }
import ./main { play }
import ./valve_tests { Shop, open_shop }
import ./testing/requests { add_gauge, add_valve }
import ./testing/screens { expect_to_fit }

const widest_serial: Text = "W".repeat(40)

// Its valve, that valve's customer and its gauge are all named with the widest serial number.
fn wide_shop() -> Shop {
  shop = open_shop()
  (gauge, valve) = (add_gauge(shop.olga, widest_serial), add_valve(shop.olga, widest_serial))
  Shop { ..shop, gauge, valve }
}

test "a valve, a gauge and a report show a long serial number whole" with scenarios, test_tabs {
  play(() => {
    shop = wide_shop()
    (number, tab) = (shop.record(20, 2.1), shop.ann.open_tab("/"))
    tab.resize(390, 800)
    for path in ["/valves/{shop.valve}", "/gauges/{shop.gauge}", "/tests/{number}"] {
      tab.visit(path)
      expect tab.has_text(css("main"), widest_serial)
      expect_to_fit(tab)
    }
  })
}

test "no screen or dialog that names a valve or a gauge runs off a phone"
    with scenarios, test_tabs {
  set_time_limit(2m)
  play(() => {
    shop = wide_shop()
    (number, failure) = (shop.record(20, 2.1), fail_gauge(shop.olga, shop.gauge, 50, 0.3))
    (valve, gauge) = ("/valves/{shop.valve}", "/gauges/{shop.gauge}")
    tab = shop.olga.open_tab("/")
    tab.resize(390, 800)
    for path in [
      "{valve}/record",
      "/checks/{failure}",
      "/tests/{number}",
      "/",
      "/gauges",
      "/valves",
      "/retests",
      "/tests",
    ] {
      tab.visit(path)
      expect_to_fit(tab)
    }

    for (path, button) in [
      (copy valve, "Edit"),
      (copy gauge, "Edit"),
      (copy gauge, "Record a check"),
    ] {
      tab.visit(path)
      tab.click(button)
      expect tab.has_text(css("dialog[open] h2"), widest_serial)
      expect_to_fit(tab)
      tab.click("Cancel")
    }
  })
}
