// The longest texts that can be typed have to fit on a phone.
import test_tabs { BrowserTab, css }
import server/scenarios
import ./checks { fail_gauge }
import ./gauges { add_gauge }
import ./main { play }
import ./valve_tests { Shop, open_shop }
import ./valves { add_valve }

const widest_serial: Text = "W".repeat(40)

// Its valve, that valve's customer and its gauge are all named with the widest serial number.
fn wide_shop() -> Shop {
  shop = open_shop()
  (gauge, valve) = (add_gauge(shop.olga, widest_serial), add_valve(shop.olga, widest_serial))
  Shop { ..shop, gauge, valve }
}

fn expect_to_fit(tab: BrowserTab) {
  for part in ["html", "main", "h1, h2, hgroup, hgroup p, .facts dd, .card, dialog[open]"] {
    expect (tab.address(), part, tab.overflows_horizontally(css(part)))
      == (tab.address(), part, false)
  }
}

test "a valve, a gauge and a report show a long serial number whole" with scenarios, test_tabs {
  play(() => {
    shop = wide_shop()
    (number, tab) = (shop.record(20, 2.1), shop.ann.open_tab("/"))
    tab.resize(390, 800)
    for path in ["/valves/{shop.valve}", "/gauges/{shop.gauge}", "/tests/{number}"] {
      tab.visit(path)
      expect tab.has_text(css("main"), widest_serial)
      expect_to_fit(tab)
    }
  })
}
