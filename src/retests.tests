import calls { Edit }
import tasks
import test_tabs { css }
import server/scenarios { anonymous, becomes_true, kill, start }
import ./checks
import ./main { play }
import ./people
import ./valves
import ./testing/histories { busy_office }
import ./testing/office { after_july, open_office }
import ./testing/requests { add_gauge, add_valve, checking, recording }
import ./testing/samples { details_of }
import ./testing/screens { cells }
import ./testing/users { id_of }

test "the list has each valve once, however many failures reach it" with scenarios, test_tabs {
  play(() => {
    office = busy_office()
    tab = office.ann.open_tab("/retests")
    expect tab.is_visible("No valve needs retesting.") and tab.count(css("nav .badge")) == 0

    _ = (office.check(office.g, "09-19", error: 0.3), office.check(office.g, "09-21", error: 0.2))
    expect becomes_true(15s, () => cells(tab, 2) == ["B", "A"])
    expect tab.texts(css("tbody tr > :nth-child(5) :is(div > span, a)")) == [
      "Reading: margin 0.30, error 0.30 psi", "G failed on Sep 19, 2026",
      "Reading: margin 0.00, error 0.30 psi", "G failed on Sep 19, 2026",
    ]
    expect tab.texts(css("nav .badge")) == ["2"]
  })
}

test "the list shows the whole of a customer's phone number" with scenarios, test_tabs {
  play(() => {
    office = open_office()
    details = ValveDetails { ..details_of("D"), phone: "+1 (555) 010-0100" }
    _ = office.record(office.olga.send(Server.valves.add(details)), office.g, "08-20", 5.1)
    _ = office.check(office.g, "09-19", error: 0.3)
    expect not office.ann.open_tab("/retests").overflows_horizontally(css("tbody td"))
  })
}

test "a valve leaves the list when it's retested or retired" with scenarios, test_tabs {
  play(() => {
    office = busy_office()
    _ = office.check(office.g, "09-19", error: 0.3)
    tab = office.ann.open_tab("/retests")
    tab.click("Cafe B")
    tab.click("Record a test")
    tab.type("Reading (psi)", each("5.0", "4.0"))
    tab.type("Gauge", "H (Never checked)")
    tab.click("Record test")
    tab.visit("/retests")
    expect cells(tab, 2) == ["A"]

    office.olga.send(Server.valves.set_retired(office.a, true))
    expect office.ann.send(Server.retests.count()) == 0
  })
}

test "the spreadsheet has the list, and isn't for strangers" with scenarios {
  play(() => {
    office = busy_office()
    _ = office.check(office.g, "09-19", error: 0.3)
    rows = csv.decode<SheetRow>(office.ann.get("/retests.csv").body, ',')
    expect rows.map(
      row => "{row.customer} {row.tested_on} {row.reading} {row.minimum} {row.gauge_error}"
    ) == ["Cafe B 2026-08-22 5.30 5.00 0.30", "Cafe A 2026-09-01 5.00 5.00 0.30"]
    expect anonymous().get("/retests.csv").status() == 401
  })
}

test "the spreadsheet makes no formula of a name, and keeps an address in one cell" with scenarios {
  play(() => {
    office = after_july()
    details = ValveDetails { ..details_of("A"), customer: "=1+1", address: "1 Mill Road, Unit 2" }
    _ = office.olga.send(Server.valves.update(office.a, Edit.of(details_of("A"), details)))
    _ = office.fail_g()
    lines = office.olga.get("/retests.csv").body.lines().map(line => Text(line))
    expect lines[1..]
      == [`"'=1+1","1 Mill Road, Unit 2","","A","","2026-07-01","G","5.20","5.00","0.30","Reading"`]
  })
}

test "close passes that are sent just as their gauge fails are refused or recalled" with scenarios {
  play(() => {
    office = open_office()
    ids = [copy office.a, copy office.b, copy office.c, add_valve(office.olga, "D")]
    failing = checking(office.g, "09-24", error: 0.5)
    simulate(only: [], () => {
      replies = tasks.map_index(5, i => match ids.get(i) {
        some(id) => office.ann.post_call(recording(id, office.g, "10-01", 5.1))
        none => office.olga.post_call(failing)
      })

      expect replies[4].status() == 200
      expect office.ann.send(Server.retests.count()) == replies[..4].count(it => it.status() == 200)
      expect office.ann.send(Server.valves.list()).all(valve => valve.status is :retest | :untested)
    })
  })
}

test "a failure is saved once through a crash, and the list lasts through a restart"
    with scenarios {
  set_time_limit(5m)
  play(() => {
    office = open_office()
    _ = office.record(office.a, office.g, "09-09", 5.1)
    failing = checking(office.g, "09-19", error: 0.5)
    same_call = office.olga.with_header("idempotency-key", "the-failure")
    _ = simulate(() => same_call.post_call(failing))
    _ = same_call.send(failing)
    kill()
    start([])
    expect office.ann.send(Server.checks.of_gauge(office.g)).size == 1
    expect office.retest_list() == ["A"]
  })
}

test "no table cuts off a name, a serial number or a phone number" with scenarios, test_tabs {
  set_time_limit(2m)
  play(() => {
    (name, serial) = ("Maximiliana Featherstonehaugh-Montgomery", "0123456789".repeat(4))
    office = open_office()
    _ = office.olga.send(Server.people.rename(id_of(office.olga, "ann"), Edit.of("ann", name)))
    details = ValveDetails {
      ..details_of(serial),
      customer: name,
      location: name,
      phone: "+1 (555) 010-0100 ext. 4412",
    }

    (valve, gauge) = (office.olga.send(Server.valves.add(details)), add_gauge(office.olga, serial))
    _ = office.record(valve, gauge, "08-20", 5.1)
    failure = office.check(gauge, "09-19", error: 0.3)
    tab = office.olga.open_tab("/")
    for path in ["/", "/retests", "/valves", "/valves/{valve}", "/tests", "/checks/{failure}"] {
      tab.visit(path)
      for width in [1280, 390] {
        tab.resize(width, 800)
        expect not tab.overflows_horizontally(css("tbody td"))
      }
    }
  })
}
