import calls { Edit }
import tasks
import test_tabs { css }
import server/scenarios { anonymous, becomes_true, kill, start }
import ./checks { NewCheck, fail_gauge }
import ./main { play }
import ./people
import ./reviews { busy_shop }
import ./valve_tests { Shop, open_shop }
import ./valves
import ./testing/requests { add_gauge, add_valve, recording }
import ./testing/samples { day, details_of }
import ./testing/screens { cells }
import ./testing/users { invited }

test "the list has each valve once, however many failures reach it" with scenarios, test_tabs {
  play(() => {
    shop = busy_shop()
    tab = shop.ann.open_tab("/retests")
    expect tab.is_visible("No valve needs retesting.") and tab.count(css("nav .badge")) == 0

    _ = (fail_gauge(shop.olga, shop.gauge, 50, 0.3), fail_gauge(shop.olga, shop.gauge, 52, 0.2))
    expect becomes_true(15s, () => cells(tab, 2) == ["V-2", "V-1"])
    expect tab.texts(css("tbody tr > :nth-child(5) :is(div > span, a)")) == [
      "Reading: margin 0.30, error 0.30 psi", "G-1 failed on Feb 19, 2027",
      "Reading: margin 0.00, error 0.30 psi", "G-1 failed on Feb 19, 2027",
    ]
    expect tab.texts(css("nav .badge")) == ["2"]
  })
}

test "the list shows the whole of a customer's phone number" with scenarios, test_tabs {
  play(() => {
    shop = open_shop()
    details = ValveDetails { ..details_of("V-2"), phone: "+1 (555) 010-0100" }
    _ = shop.record(20, 2.1, valve: shop.olga.send(Server.valves.add(details)))
    _ = fail_gauge(shop.olga, shop.gauge, 50, 0.3)
    expect not shop.ann.open_tab("/retests").overflows_horizontally(css("tbody td"))
  })
}

test "a valve leaves the list when it's retested or retired" with scenarios, test_tabs {
  play(() => {
    shop = busy_shop()
    _ = fail_gauge(shop.olga, shop.gauge, 50, 0.3)
    tab = shop.ann.open_tab("/retests")
    tab.click("Cafe V-2")
    tab.click("Record a test")
    tab.type("Reading (psi)", each("2.0", "1.0"))
    tab.type("Gauge", "G-2 (Never checked)")
    tab.click("Record test")
    tab.visit("/retests")
    expect cells(tab, 2) == ["V-1"]

    shop.olga.send(Server.valves.set_retired(shop.valve, true))
    expect shop.ann.send(Server.retests.count()) == 0
  })
}

test "the spreadsheet has the list, and isn't for strangers" with scenarios {
  play(() => {
    shop = busy_shop()
    _ = fail_gauge(shop.olga, shop.gauge, 50, 0.3)
    rows = csv.decode<SheetRow>(shop.ann.get("/retests.csv").body, ',')
    expect rows.map(
      row => "{row.customer} {row.tested_on} {row.reading} {row.minimum} {row.gauge_error}"
    ) == ["Cafe V-2 2027-01-22 2.30 2.00 0.30", "Cafe V-1 2027-02-01 2.00 2.00 0.30"]
    expect anonymous().get("/retests.csv").status() == 401
  })
}

test "close passes that are sent just as their gauge fails are refused or recalled" with scenarios {
  play(() => {
    shop = open_shop()
    ids = [2, 3, 4, 5].map(n => add_valve(shop.olga, "V-{n}"))
    failure = NewCheck { day: day(55), result: :failed, error: 0.5 }
    simulate(only: [], () => {
      replies = tasks.map_index(5, i => match ids.get(i) {
        some(id) => shop.ann.post_call(recording(id, shop.gauge, day(60), 2.1))
        none => shop.olga.post_call(Server.checks.record(shop.gauge, failure))
      })

      expect replies[4].status() == 200
      expect shop.ann.send(Server.retests.count()) == replies[..4].count(it => it.status() == 200)
      expect shop.ann.send(Server.valves.list()).all(valve => valve.status is :retest | :untested)
    })
  })
}

test "a failure is saved once through a crash, and the list lasts through a restart"
    with scenarios {
  set_time_limit(5m)
  play(() => {
    shop = open_shop()
    _ = shop.record(40, 2.1)
    failing =
      Server.checks.record(shop.gauge, NewCheck { day: day(50), result: :failed, error: 0.5 })
    same_call = shop.olga.with_header("idempotency-key", "the-failure")
    _ = simulate(() => same_call.post_call(failing))
    _ = same_call.send(failing)
    kill()
    start([])
    expect shop.ann.send(Server.checks.of_gauge(shop.gauge)).size == 1
    expect shop.ann.send(Server.retests.list()).map(it => it.test.valve) == ["V-1"]
  })
}

test "no table cuts off a name, a serial number or a phone number" with scenarios, test_tabs {
  set_time_limit(2m)
  play(() => {
    (name, serial) = ("Maximiliana Featherstonehaugh-Montgomery", "0123456789".repeat(4))
    (ann, ann_id) = invited("ann")
    (olga, _) = invited("olga", :office)
    _ = olga.send(Server.people.rename(ann_id, Edit.of("ann", name)))
    details = ValveDetails {
      ..details_of(serial),
      customer: name,
      location: name,
      phone: "+1 (555) 010-0100 ext. 4412",
    }

    valve = olga.send(Server.valves.add(details))
    shop = Shop { olga, ann, gauge: add_gauge(olga, serial), valve }
    (_, failure) = (shop.record(20, 2.1), fail_gauge(shop.olga, shop.gauge, 50, 0.3))
    tab = shop.olga.open_tab("/")
    for path in ["/", "/retests", "/valves", "/valves/{valve}", "/tests", "/checks/{failure}"] {
      tab.visit(path)
      for width in [1280, 390] {
        tab.resize(width, 800)
        expect not tab.overflows_horizontally(css("tbody td"))
      }
    }
  })
}
